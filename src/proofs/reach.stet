// Terms that only the proofs of making room use.
part of reach

// ## The survey

pub spec fn is_reached(distances: [Int], at: Int) -> Bool {
  0 <= at < distances.size and distances[at] != out_of_reach
}

spec fn are_reached(distances: [Int], listed: [Int]) -> Bool {
  every at in listed { is_reached(distances, at) }
}

// A line that reaches a deduction which the survey didn't has no tax to spare, and nothing that the
// others could take over.
pub spec fn Reach.is_closed(self, tally: Tally, lines: [Int], to_deduction: [Int]) -> Bool {
  every line in lines {
    (every at: Int { not @allows(line, at) or is_reached(to_deduction, at) })
      or (tally.unmatched.get(line) == some(Rupees(0)) and every each in tally.matches {
        each.line != line or each.basis != :dated or not is_reached(to_deduction, each.deduction)
      })
  }
}

spec fn are_distances(distances: [Int], size: Int) -> Bool {
  distances.size == size and every distance in distances { distance >= out_of_reach }
}

spec fn has_grown(before: [Int], after: [Int]) -> Bool {
  every at in 0..before.size { not is_reached(before, at) or is_reached(after, at) }
}

// The queue has gained just the groups that have been reached since.
spec fn has_queued(before: [Int], queued: [Int], after: [Int], waiting: [Int]) -> Bool {
  has_grown(before, after) and every group: Int {
    waiting.has(group)
      == (queued.has(group) or (is_reached(after, group) and not is_reached(before, group)))
  }
}

// The line's group has been reached.
spec fn Reach.is_in(self, to_group: [Int], line: Int) -> Bool {
  @group_of.get(line) is some(group) and is_reached(to_group, group)
}

spec fn Reach.has_spare_lines(self, tally: Tally, lines: [Int], to_group: [Int]) -> Bool {
  every line in lines {
    tally.unmatched.get(line) == some(Rupees(0)) or @is_in(to_group, line)
  }
}

// The survey has gone on from each deduction to the dated lines that support it.
spec fn Reach.has_holders(self, matches: [Match], to_deduction: [Int], to_group: [Int]) -> Bool {
  every each in matches {
    each.basis != :dated
      or not is_reached(to_deduction, each.deduction)
      or @is_in(to_group, each.line)
  }
}

// ## The ways

// Each position that's listed under a deduction has a dated match for it.
spec fn are_dated_for(matches_for: [List<Int>], matches: [Match]) -> Bool {
  every deduction, listed in matches_for {
    every at in listed {
      0 <= at < matches.size and matches[at].deduction == deduction and matches[at].basis == :dated
    }
  }
}

spec fn Reach.allows_steps(self, steps: [Step], matches: [Match]) -> Bool {
  every step in steps {
    0 <= step.at < matches.size
      and matches[step.at].basis == :dated
      and @allows(step.line, matches[step.at].deduction)
  }
}

spec fn keeps_places(before: [Match], after: [Match]) -> Bool {
  before.size <= after.size and every at, each in before {
    after[at].deduction == each.deduction and after[at].basis == each.basis
  }
}
