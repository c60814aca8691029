// Decides which of a customer's deductions each line of their statements supports.
part dated_lines, first_choice, named_lines
part proofs/cuts, proofs/dated_lines, proofs/matching, proofs/named_lines

import time { DayNumber }
import ./flow { Edge, Network, inflow, is_cut, is_near, outflow, surplus }
import ./lumps
import ./reach { Reach, is_reached }
import ./tally { Basis, Match, Tally, for_deduction, from_line, not_dated, only_dated, only_named }
import ./values { Amount, Rupees }

// The tax that one invoice has from an advance.
pub data Part { invoice: Text, tax: Amount }

pub type Source =
  | payment(invoice: Text)
  | advance(reference: Text, parts: List<Part>)
  // Tax that's still to come on an invoice. A customer may report that before paying, and the
  // report mustn't then be taken for some other deduction's.
  | unpaid(invoice: Text)

pub data Deducted { day: DayNumber, is_on_receipt: Bool }

// Quarters here are positions. A customer deducts on booking an invoice or on paying it, so tax is
// reported in a quarter from `first` to `last`. Unpaid tax has no `last` yet. It's ahead of the
// lines of any quarter before `due`, and of them all if that's none. Only dated lines go by
// `deducted`, which is none if the customer won't deduct the tax until they pay.
pub data Deduction {
  source: Source,
  amount: Amount,
  first: Int,
  last: Int?,
  due: Int?,
  deducted: Deducted? = none,
}

fn Deduction.is_ahead_of(self, quarter: Int) -> Bool { quarter < (@due else return true) }

// A line without names is a dated line if it has a date, and otherwise a plain one.
pub data Line {
  quarter: Int,
  tax: Amount,
  dated: DayNumber? = none,
  invoices: List<Text> = [],
  advances: List<Text> = [],
}

fn Line.has_names(self) -> Bool { not @invoices.is_empty() or not @advances.is_empty() }

type Timing = on_time | unpaid | late | ahead

fn Deduction.timing(self, quarter: Int) -> Timing {
  if @is_ahead_of(quarter) { return :ahead }
  last = @last else return :unpaid
  if quarter <= last { :on_time } else { :late }
}

// ## What the claims mean

spec fn is_nameless(line: Line) -> Bool { line.invoices.size + line.advances.size == 0 }

spec fn is_dated(line: Line) -> Bool { is_nameless(line) and line.dated is not none }

spec fn is_plain(line: Line) -> Bool { is_nameless(line) and line.dated is none }

spec fn is_due(deduction: Deduction, quarter: Int) -> Bool {
  deduction.due is some(due) and due <= quarter
}

spec fn is_in_reach(day: Int, deduction: Deduction) -> Bool {
  deduction.deducted is some(deducted)
    and (0 <= day - deducted.day <= 120 or (deducted.is_on_receipt and 0 < deducted.day - day <= 7))
}

spec fn parts_of(deduction: Deduction) -> [Part] {
  if deduction.source is :advance(_, parts) { parts } else { [] }
}

// The line names all of the deduction, or else the invoice that has this part of it.
spec fn is_named_in(line: Line, deduction: Deduction, part: Int?) -> Bool {
  if part is some(at) {
    return parts_of(deduction).get(at) is some(each) and line.invoices.has(each.invoice)
  }

  match deduction.source {
    :payment(invoice) | :unpaid(invoice) => line.invoices.has(invoice)
    :advance(reference, _) => line.advances.has(reference)
  }
}

pub spec fn for_part(shares: [Match], deduction: Int, part: Int?) -> Rupees {
  shares.sum(each => if each.deduction == deduction and each.part == part {
    each.amount
  } else {
    Rupees(0)
  })
}

// The line may support all of the deduction.
pub spec fn may_support(line: Line, deduction: Deduction) -> Bool {
  if not is_nameless(line) { return is_named_in(line, deduction, none) }
  if line.dated is some(day) {
    is_in_reach(day, deduction)
  } else {
    is_due(deduction, line.quarter)
  }
}

// The line has nothing left, or else nothing that it may support is unsupported.
spec fn is_exhausted(tally: Tally, at: Int, line: Line, deductions: [Deduction]) -> Bool {
  tally.unmatched.get(at) == some(Rupees(0)) or every position, deduction in deductions {
    not may_support(line, deduction) or tally.unsupported.get(position) == some(Rupees(0))
  }
}

// The same goes for the parts of advances that the line's invoices have.
spec fn has_exhausted_parts(tally: Tally, at: Int, line: Line, deductions: [Deduction]) -> Bool {
  tally.unmatched.get(at) == some(Rupees(0)) or every position, deduction in deductions {
    tally.unsupported.get(position) == some(Rupees(0)) or every part, each in parts_of(deduction) {
      not line.invoices.has(each.invoice)
        or for_part(only_named(tally.matches), position, part) == each.tax
    }
  }
}

spec fn is_on_time(deduction: Deduction, quarter: Int) -> Bool {
  is_due(deduction, quarter) and deduction.last is some(last) and quarter <= last
}

spec fn is_quarter_supported(tally: Tally, quarter: Int, deductions: [Deduction]) -> Bool {
  every at, deduction in deductions {
    not is_on_time(deduction, quarter) or tally.unsupported.get(at) == some(Rupees(0))
  }
}

// One of the ways in which the lines with names could be shared out.
spec fn is_sharing(shares: [Match], lines: [Line], deductions: [Deduction]) -> Bool {
  every share in shares {
    share.amount >= 0
      and 0 <= share.line < lines.size
      and 0 <= share.deduction < deductions.size
      and is_named_in(lines[share.line], deductions[share.deduction], share.part)
  }
    and every at, line in lines { from_line(shares, at) <= line.tax }
    and every at, deduction in deductions {
      for_deduction(shares, at) <= deduction.amount
        and every part, each in parts_of(deduction) { for_part(shares, at, part) <= each.tax }
    }
}

// No way of sharing them out accounts for more.
spec fn is_fullest(shares: [Match], lines: [Line], deductions: [Deduction]) -> Bool {
  every other: AnyShares {
    not is_sharing(other.shares, lines, deductions)
      or other.shares.sum(each => each.amount) <= shares.sum(each => each.amount)
  }
}

// A list of any size, so that a proof can always add one more.
spec data AnyShares { shares: List<Match> }

spec fn is_ever_named(lines: [Line], deduction: Deduction, part: Int?) -> Bool {
  any line in lines { is_named_in(line, deduction, part) }
}

// Each deduction is supported in full, or else just parts of it are named, and those are.
spec fn covers_all_named(shares: [Match], lines: [Line], deductions: [Deduction]) -> Bool {
  is_sharing(shares, lines, deductions) and every at, deduction in deductions {
    for_deduction(shares, at) == deduction.amount
      or (not is_ever_named(lines, deduction, none) and every part, each in parts_of(deduction) {
        not is_ever_named(lines, deduction, part) or for_part(shares, at, part) == each.tax
      })
  }
}

// One of the ways in which the dated lines could be shared out among what `others` leave.
spec fn is_dated_sharing(
  shares: [Match],
  others: [Match],
  lines: [Line],
  deductions: [Deduction],
) -> Bool {
  every share in shares {
    share.amount >= 0
      and 0 <= share.line < lines.size
      and 0 <= share.deduction < deductions.size
      and is_dated(lines[share.line])
      and may_support(lines[share.line], deductions[share.deduction])
  }
    and every at, line in lines { from_line(shares, at) <= line.tax }
    and every at, deduction in deductions {
      for_deduction(shares, at) + for_deduction(others, at) <= deduction.amount
    }
}

spec fn has_fullest_dated(matches: [Match], lines: [Line], deductions: [Deduction]) -> Bool {
  every other: AnyShares {
    not is_dated_sharing(other.shares, not_dated(matches), lines, deductions)
      or other.shares.sum(each => each.amount) <= only_dated(matches).sum(each => each.amount)
  }
}

// ## Matching

// Where nothing else decides, deductions are supported in the order given, so put the oldest first.
pub fn match_up(lines: [Line], deductions: [Deduction]) -> Tally {
  claim result.reported == lines.map(line => line.tax)
  claim result.withheld == deductions.map(deduction => deduction.amount)

  // No line supports more than it reports, and no deduction is supported for more than it is.
  claim every at, line in lines { from_line(result.matches, at) <= line.tax }
  claim every at, deduction in deductions { for_deduction(result.matches, at) <= deduction.amount }

  // A line with names supports only what they allow, a dated line only what's within its reach, and
  // a plain line nothing that's ahead of it.
  claim every each in result.matches {
    (may_support(lines[each.line], deductions[each.deduction])
        or is_named_in(lines[each.line], deductions[each.deduction], each.part))
      and (each.basis == :named) != is_nameless(lines[each.line])
      and (each.basis == :dated) == is_dated(lines[each.line])
  }

  // Lines that reach an advance by an invoice's name support only that invoice's part, and only
  // once.
  claim is_sharing(only_named(result.matches), lines, deductions)

  // Lines with names together account for as much tax as their names allow.
  claim is_fullest(only_named(result.matches), lines, deductions)

  // So if they can be shared out to cover all that they name, nobody is chased for any of it.
  claim if any other: List<Match> { covers_all_named(other, lines, deductions) } {
    covers_all_named(only_named(result.matches), lines, deductions)
  }

  // Of what other lines leave, dated lines together account for as much tax as their reach allows.
  claim has_fullest_dated(result.matches, lines, deductions)

  // A line has tax left over only if there's nothing more that it may support.
  claim every at, line in lines { is_exhausted(result, at, line, deductions) }
  claim every at, line in lines { has_exhausted_parts(result, at, line, deductions) }

  // A plain line waits only once its quarter's own deductions are supported, unless it's
  // exactly the tax that it waits for.
  claim every each in result.matches {
    spec (line, deduction) = (lines[each.line], deductions[each.deduction])
    not is_plain(line)
      or deduction.last is not none
      or deduction.amount == line.tax
      or is_quarter_supported(result, line.quarter, deductions)
  }

  var tally = match_named(lines, deductions)
  proof fullest_leaves_no_gap(tally, lines, deductions)
  prove every other: List<Match> {
    if covers_all_named(other, lines, deductions) {
      covers_all_named(tally.matches, lines, deductions)
    }
  } by {
    fullest_covers(tally.matches, other, lines, deductions)
  }

  spec named = tally
  reach = reach_of(lines, deductions)
  match_nameless(edit tally, lines, deductions, reach)
  proof named_stay(named, tally, lines, deductions)

  spec chosen = tally
  make_room_for_dated(edit tally, lines, deductions, reach)
  proof others_stay(chosen, tally, lines, deductions)
  prove only_named(tally.matches) == only_named(named.matches)
  prove every at, line in lines {
    is_nameless(line) or tally.unmatched[at] <= named.unmatched[at]
  }

  prove every at, left in tally.unsupported { left <= named.unsupported[at] }
  tally
}

fn match_nameless(edit tally: Tally, lines: [Line], deductions: [Deduction], reach: Reach) {
  proved require is_for(tally, lines, deductions) and lists_reach(reach, lines, deductions)
  claim tally.follows(old tally)
  claim are_inferred(tally.added_since(old tally), lines, deductions)
  claim every at, line in lines {
    not is_plain(line) or is_exhausted(tally, at, line, deductions)
  }

  claim every each in tally.added_since(old tally) {
    each.basis == :dated or may_wait(tally, each, lines[each.line].quarter, deductions)
  }

  var by_quarter = Map<Int, List<Int>>()
  for at, line in lines {
    invariant groups_nameless(by_quarter, lines[..at])

    if not line.has_names() { by_quarter.get_or_insert(line.quarter, []).push(at) }
  }

  quarters = by_quarter.keys().sorted()
  for done, quarter in quarters {
    invariant every at, line in lines {
      not is_plain(line)
        or not quarters[..done].has(line.quarter)
        or is_exhausted(tally, at, line, deductions)
    }

    invariant every each in tally.added_since(old tally) {
      each.basis == :dated or may_wait(tally, each, lines[each.line].quarter, deductions)
    }

    group = by_quarter[quarter]
    match_dated(edit tally, dated_in_turn(group, lines), lines, deductions, reach)
    match_quarter(edit tally, group.filter(at => lines[at].dated is none), quarter, deductions)
  }
}

// A plain line goes first to its own quarter's deductions. Only what's left over is taken for a
// late report, or one quarter's report would hide what the last one left out.
fn match_quarter(edit tally: Tally, lines: [Int], quarter: Int, deductions: [Deduction]) {
  proved require tally.withheld == deductions.map(deduction => deduction.amount)
  claim tally.follows(old tally)
  claim every each in tally.added_since(old tally) {
    lines.has(each.line) and is_due(deductions[each.deduction], quarter) and is_by_amount(each)
  }

  claim every line in lines {
    tally.unmatched.get(line) == some(Rupees(0)) or every at, deduction in deductions {
      not is_due(deduction, quarter) or tally.unsupported[at] == 0
    }
  }

  claim every each in tally.added_since(old tally) { may_wait(tally, each, quarter, deductions) }

  waiting = List.filled_by(deductions.size, at => at).filter(at => tally.unsupported[at] > 0)
  on_time = waiting.filter(at => deductions[at].timing(quarter) == :on_time)
  unpaid = waiting.filter(at => deductions[at].timing(quarter) == :unpaid)
  late = waiting.filter(at => deductions[at].timing(quarter) == :late)

  // Every line has its turn at better evidence before any falls back on worse.
  for line in lines {
    invariant has_inferred(old tally, tally, lines, on_time)

    support_equal(edit tally, line, on_time, :exact)
  }

  support_lumps(edit tally, lines, on_time)
  spec before = tally
  support_beyond_quarter(edit tally, lines, on_time, unpaid, late)
  prove every at in on_time + late { deductions[at].last is not none }
  prove every each in before.added_since(old tally) { deductions[each.deduction].last is not none }
  prove tally.added_since(old tally) == before.added_since(old tally) + tally.added_since(before)
  prove every at, deduction in deductions {
    not is_on_time(deduction, quarter) or on_time.has(at) or tally.unsupported[at] == 0
  }

  prove if every at in on_time { tally.unsupported.get(at) == some(Rupees(0)) } {
    is_quarter_supported(tally, quarter, deductions)
  }
}

// ## Ways to spend what's left of a quarter's lines

// Unpaid invoices often make up a lump by chance, so one may wait for them only if all that's on
// time ends up supported. That can depend on any of the lines, so the lumps are tried out first.
fn support_beyond_quarter(
  edit tally: Tally,
  lines: [Int],
  on_time: [Int],
  unpaid: [Int],
  late: [Int],
) {
  claim has_inferred(old tally, tally, lines, on_time + unpaid + late)
  claim every line in lines { is_spent(tally, line, on_time + unpaid + late) }
  claim is_in_turn(old tally, tally, on_time, on_time + late)

  var tried = copy tally
  support_lumps(edit tried, lines, on_time + unpaid + late)
  support_oldest_first(edit tried, lines, on_time, unpaid + late)

  to_come = Set.of(unpaid)
  waits_for_lump = tried.matches[tally.matches.size..].any(
    each => to_come.has(each.deduction)
      and tried.withheld[each.deduction] != tried.reported[each.line]
  )
  if waits_for_lump and on_time.any(at => tried.unsupported[at] > 0) {
    support_lumps_in_turn(edit tally, lines, on_time, unpaid, late)
    support_oldest_first(edit tally, lines, on_time, unpaid + late)
  } else {
    tally = tried
  }
}

fn support_lumps(edit tally: Tally, lines: [Int], candidates: [Int]) {
  claim has_inferred(old tally, tally, lines, candidates)

  for line in lines { support_lump(edit tally, line, candidates, :exact) }
}

// A lump here is one invoice's tax to come, or has all that's on time, or has nothing to wait for.
fn support_lumps_in_turn(
  edit tally: Tally,
  lines: [Int],
  on_time: [Int],
  unpaid: [Int],
  late: [Int],
) {
  claim has_inferred(old tally, tally, lines, on_time + unpaid + late)
  claim is_in_turn(old tally, tally, on_time, on_time + late)

  for line in lines {
    whole = unpaid.filter(at => tally.withheld[at] == tally.reported[line])
    support_equal(edit tally, line, whole, :exact)
  }

  for line in lines {
    invariant is_in_turn(old tally, tally, on_time, on_time + late)

    beyond = tally.unmatched[line] - on_time.sum(at => tally.unsupported[at])
    if beyond >= 0
        and lumps.find((unpaid + late).map(at => tally.unsupported[at]), beyond) is not none {
      support_in_order(edit tally, line, on_time, :exact)
      support_lump(edit tally, line, unpaid + late, :exact)
    } else {
      support_lump(edit tally, line, on_time + late, :exact)
    }
  }
}

fn support_oldest_first(edit tally: Tally, lines: [Int], on_time: [Int], others: [Int]) {
  claim has_inferred(old tally, tally, lines, on_time + others)
  claim every line in lines { is_spent(tally, line, on_time + others) }
  claim is_in_turn(old tally, tally, on_time, on_time)

  for line in lines {
    invariant is_in_turn(old tally, tally, on_time, on_time)

    support_in_order(edit tally, line, on_time, :oldest_first)
    support_in_order(edit tally, line, others, :oldest_first)
  }
}

// ## Ways to spend what's left of a line

fn support_equal(edit tally: Tally, line: Int, candidates: [Int], basis: Basis) {
  claim has_added(old tally, tally, line, candidates, basis)

  found = candidates.find_where(at => tally.unsupported[at] == tally.unmatched[line]) else return
  tally.support(line, candidates[found], basis)
}

fn support_lump(edit tally: Tally, line: Int, candidates: [Int], basis: Basis) {
  claim has_added(old tally, tally, line, candidates, basis)

  if tally.unmatched[line] == 0 { return }
  amounts = candidates.map(at => tally.unsupported[at])
  lump = lumps.find(amounts, tally.unmatched[line]) else return
  for found in lump {
    invariant has_added(old tally, tally, line, candidates, basis)

    tally.support(line, candidates[found], basis)
  }
}

fn support_in_order(edit tally: Tally, line: Int, candidates: [Int], basis: Basis) {
  claim has_added(old tally, tally, line, candidates, basis)
  claim is_spent(tally, line, candidates)

  for done, deduction in candidates {
    invariant has_added(old tally, tally, line, candidates, basis)
    invariant is_spent(tally, line, candidates[..done])

    if tally.unmatched[line] == 0 { return }
    tally.support(line, deduction, basis)
  }
}
