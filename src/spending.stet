// Ways to spend what's left of a dated or a plain line.
part of matching

fn support_equal(edit tally: Tally, line: Int, candidates: [Int], basis: Basis) {
  claim has_added(old tally, tally, line, candidates, basis)

  found = candidates.find_where(at => tally.unsupported[at] == tally.unmatched[line]) else return
  tally.support(line, candidates[found], basis)
}

fn support_in_order(edit tally: Tally, line: Int, candidates: [Int], basis: Basis) {
  claim has_added(old tally, tally, line, candidates, basis)
  claim is_spent(tally, line, candidates)

  for done, deduction in candidates {
    invariant has_added(old tally, tally, line, candidates, basis)
    invariant is_spent(tally, line, candidates[..done])

    if tally.unmatched[line] == 0 { return }
    tally.support(line, deduction, basis)
  }
}
