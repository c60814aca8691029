// Terms and lemmas that only the proofs of dated lines use.
part of matching

// Each dated line is given just the deductions within its reach, and any other line none.
spec fn lists_reach(reach: Reach, lines: [Line], deductions: [Deduction]) -> Bool {
  reach.group_of.size == lines.size and every at, line in lines {
    every position: Int {
      reach.allows(at, position)
        == (is_dated(line)
          and 0 <= position < deductions.size
          and may_support(line, deductions[position]))
    }
  }
}

// Each new match rests on a date, and is within its line's reach.
spec fn has_reached(before: Tally, after: Tally, reach: Reach) -> Bool {
  after.follows(before) and every each in after.added_since(before) {
    reach.allows(each.line, each.deduction) and each.basis == :dated
  }
}

spec fn lists_day(listed: [Int], day: DayNumber?, deductions: [Deduction]) -> Bool {
  every at: Int {
    listed.has(at)
      == (day is some(from) and 0 <= at < deductions.size and is_in_reach(from, deductions[at]))
  }
}

// ## No other way does better

// Each deduction that the last survey reached is full, and each dated line that may support another
// has been spent on such others alone.
spec fn is_blocked(tally: Tally, distances: [Int], lines: [Line], deductions: [Deduction]) -> Bool {
  every at, left in tally.unsupported { not is_reached(distances, at) or left == 0 }
    and every at, line in lines {
      not is_dated(line)
        or (every position, deduction in deductions {
          not may_support(line, deduction) or is_reached(distances, position)
        })
        or (tally.unmatched.get(at) == some(Rupees(0)) and every each in tally.matches {
          each.line != at or not is_reached(distances, each.deduction)
        })
    }
}

proof fn blocked_is_fullest(
  tally: Tally,
  distances: [Int],
  lines: [Line],
  deductions: [Deduction],
) {
  spec (dated, others) = (only_dated(tally.matches), not_dated(tally.matches))

  require is_for(tally, lines, deductions) and are_allowed(tally.matches, lines, deductions)
  require is_blocked(tally, distances, lines, deductions)

  claim has_fullest_dated(tally.matches, lines, deductions)

  prove every at: Int {
    for_deduction(dated, at) + for_deduction(others, at) == for_deduction(tally.matches, at)
  }

  prove every at, line in lines {
    not is_dated(line) or from_line(dated, at) == from_line(tally.matches, at)
  }

  prove every other: AnyShares {
    if is_dated_sharing(other.shares, others, lines, deductions) {
      other.shares.sum(each => each.amount) <= dated.sum(each => each.amount)
    }
  } by {
    deductions_keep_totals(other.shares)
    deductions_keep_totals(dated)
    cut_is_fullest(
      by_deduction(other.shares),
      by_deduction(dated),
      List.filled_by(deductions.size, at => not is_reached(distances, at)),
      lines.size,
    )
  }
}

spec fn by_deduction(shares: [Match]) -> [Limited] {
  shares.map(share => Limited { line: share.line, limit: share.deduction, amount: share.amount })
}

proof fn deductions_keep_totals(shares: [Match]) {
  spec limited = by_deduction(shares)
  claim limited.sum(each => each.amount) == shares.sum(each => each.amount)
  claim every at: Int { of_line(limited, at) == from_line(shares, at) }
  claim every at: Int { of_limit(limited, at) == for_deduction(shares, at) }
}

// Making room leaves the other lines as they were.
proof fn others_stay(before: Tally, after: Tally, lines: [Line], deductions: [Deduction]) {
  require after.rearranges(before) and is_for(before, lines, deductions)
  require are_allowed(before.matches, lines, deductions)
    and are_allowed(after.matches, lines, deductions)
  claim only_named(after.matches) == only_named(before.matches)
  claim every each in after.matches { each.basis == :dated or before.matches.has(each) }
  claim every at, line in lines {
    is_dated(line) or after.unmatched[at] == before.unmatched[at]
  }

  // On both sides, the named matches are among those that haven't changed.
  named_are_not_dated(before.matches)
  named_are_not_dated(after.matches)
  prove every at, line in lines {
    is_dated(line)
      or (from_line(after.matches, at) == from_line(not_dated(after.matches), at)
        and from_line(before.matches, at) == from_line(not_dated(before.matches), at))
  }
}

proof fn named_are_not_dated(matches: [Match]) {
  claim only_named(not_dated(matches)) == only_named(matches)

  if matches.last() is some(last) {
    rest = matches[..matches.size - 1]
    named_are_not_dated(rest)
  }
}
