// Terms and lemmas that only the proofs of dated lines use.
part of matching

// Each dated line is given just the deductions within its reach, and any other line none.
spec fn lists_reach(reach: Reach, lines: [Line], deductions: [Deduction]) -> Bool {
  reach.group_of.size == lines.size and every at, line in lines {
    every position: Int {
      reach.allows(at, position)
        == (is_dated(line)
          and 0 <= position < deductions.size
          and may_support(line, deductions[position]))
    }
  }
}

// Each new match rests on a date, and is within its line's reach.
spec fn has_reached(before: Tally, after: Tally, reach: Reach) -> Bool {
  after.follows(before) and every each in after.added_since(before) {
    reach.allows(each.line, each.deduction) and each.basis == :dated
  }
}
