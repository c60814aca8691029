// Counts how much of each statement line supports each deduction. Every match goes through a Tally,
// so however they're chosen, no rupee counts twice.
import json { Json }
import sql { Row }
import ./values { Amount, Rupees }

// Why a line was matched to a deduction.
pub type Basis = named | dated | exact | oldest_first
pub Basis is Json
pub Basis is Row

// `line` and `deduction` are positions in the lists that the Tally began with. If the line
// reached an advance by an invoice's name, `part` is a position among that advance's parts.
pub data Match { line: Int, deduction: Int, amount: Rupees, basis: Basis, part: Int? = none }

pub type Tally {
  pub readonly reported: List<Amount>,     // by each line
  pub readonly unmatched: List<Rupees>,    // of each line
  pub readonly withheld: List<Amount>,     // by each deduction
  pub readonly unsupported: List<Rupees>,  // of each deduction
  pub readonly matches: List<Match>,
}
  claim @unmatched.size == @reported.size and @unsupported.size == @withheld.size
  claim every each in @matches {
    each.amount > 0 and 0 <= each.line < @reported.size and 0 <= each.deduction < @withheld.size
  }
  claim every line in 0..@reported.size {
    @unmatched[line] >= 0 and @unmatched[line] + from_line(@matches, line) == @reported[line]
  }
  claim every deduction in 0..@withheld.size {
    @unsupported[deduction] >= 0
      and @unsupported[deduction] + for_deduction(@matches, deduction) == @withheld[deduction]
  }

pub spec fn from_line(matches: [Match], line: Int) -> Rupees {
  matches.sum(each => if each.line == line { each.amount } else { Rupees(0) })
}

pub spec fn for_deduction(matches: [Match], deduction: Int) -> Rupees {
  matches.sum(each => if each.deduction == deduction { each.amount } else { Rupees(0) })
}

// This came from `earlier` by adding matches.
pub spec fn Tally.follows(self, earlier: Tally) -> Bool {
  @reported == earlier.reported
    and @withheld == earlier.withheld
    and earlier.matches.is_prefix_of(@matches)
    and every line, left in @unmatched { left <= earlier.unmatched[line] }
    and every deduction, left in @unsupported { left <= earlier.unsupported[deduction] }
}

pub spec fn Tally.added_since(self, earlier: Tally) -> [Match] {
  @matches[min(earlier.matches.size, @matches.size)..]
}

pub spec fn only_named(matches: [Match]) -> [Match] { matches.filter(each => each.basis == :named) }

pub spec fn only_dated(matches: [Match]) -> [Match] { matches.filter(each => each.basis == :dated) }

pub spec fn not_dated(matches: [Match]) -> [Match] { matches.filter(each => each.basis != :dated) }

// Only dated matches have changed since `earlier`, and no deduction has lost support.
pub spec fn Tally.rearranges(self, earlier: Tally) -> Bool {
  @reported == earlier.reported
    and @withheld == earlier.withheld
    and not_dated(@matches) == not_dated(earlier.matches)
    and every deduction, left in @unsupported { left <= earlier.unsupported[deduction] }
}

pub spec fn is_same_pair(a: Match, b: Match) -> Bool {
  a.line == b.line and a.deduction == b.deduction and a.basis == b.basis
}

pub fn Tally.new(reported: [Amount], withheld: [Amount]) -> Tally {
  Tally {
    reported,
    unmatched: reported.map(tax => Rupees(tax)),
    withheld,
    unsupported: withheld.map(tax => Rupees(tax)),
    matches: [],
  }
}

// Has the line support as much of the deduction as it can.
pub fn Tally.support(edit self, line: Int, deduction: Int, basis: Basis) {
  @support_up_to(line, deduction, @unmatched[line], basis)
}

pub fn Tally.support_up_to(
  edit self,
  line: Int,
  deduction: Int,
  most: Rupees,
  basis: Basis,
  part: Int? = none,
) {
  amount = min(most, min(@unmatched[line], @unsupported[deduction]))
  if amount <= 0 { return }
  @unmatched[line] -= amount
  @unsupported[deduction] -= amount
  @matches.push(Match { line, deduction, amount, basis, part })
}

// Has the line take the place of another in as much of a match as it can, up to `most`. Every match
// keeps its position and its deduction, so a line can end up with two for one deduction.
pub fn Tally.take_over(edit self, line: Int, at: Int, most: Rupees) {
  claim if (old @matches)[at].basis == :dated { @rearranges(old self) }
  claim @matches.size >= (old @matches).size and every position, each in @matches {
    spec was = (old @matches)[if position < (old @matches).size { position } else { at }]
    each.deduction == was.deduction
      and each.basis == was.basis
      and (each.line == was.line
        or (each.line == line and (position == at or position >= (old @matches).size)))
  }

  given = copy @matches[at]
  amount = min(most, min(@unmatched[line], given.amount))
  if amount <= 0 { return }
  @unmatched[line] -= amount
  @unmatched[given.line] += amount
  if amount == given.amount {
    @matches[at].line = line
  } else {
    @matches[at].amount -= amount
    @matches.push(Match { ..given, line, amount })
  }
}

// Leaves each dated line with one match for each of its deductions.
pub fn Tally.merge_dated(edit self) {
  claim @rearranges(old self)
  claim every each in @matches {
    any earlier in old @matches { is_same_pair(each, earlier) }
  }

  var merged = List<Match>(), positions = Map<(Int, Int), Int>()
  for done, each in @matches {
    invariant every pair, at in positions {
      0 <= at < merged.size
        and (merged[at].line, merged[at].deduction) == pair
        and merged[at].basis == :dated
    }

    invariant every kept in merged {
      kept.amount > 0 and any earlier in @matches { is_same_pair(kept, earlier) }
    }

    invariant every line: Int { from_line(merged, line) == from_line(@matches[..done], line) }
    invariant every deduction: Int {
      for_deduction(merged, deduction) == for_deduction(@matches[..done], deduction)
    }

    invariant not_dated(merged) == not_dated(@matches[..done])

    if each.basis != :dated {
      merged.push(each)
    } else if positions.get((each.line, each.deduction)) is some(at) {
      merged[at].amount += each.amount
    } else {
      positions[(each.line, each.deduction)] = merged.size
      merged.push(each)
    }
  }

  @matches = merged
}
