// Why no other way of sharing out some lines does better. What limits them, such as the deductions,
// is cut in two: limits that are `open` can only be reached by lines that are spent on them, and
// the rest are full.
part of matching

spec data Limited { line: Int, limit: Int, amount: Rupees }

spec fn of_line(shares: [Limited], line: Int) -> Rupees {
  shares.sum(share => if share.line == line { share.amount } else { Rupees(0) })
}

spec fn of_limit(shares: [Limited], limit: Int) -> Rupees {
  shares.sum(share => if share.limit == limit { share.amount } else { Rupees(0) })
}

spec fn are_within(shares: [Limited], line_count: Int, limit_count: Int) -> Bool {
  every share in shares {
    share.amount >= 0 and 0 <= share.line < line_count and 0 <= share.limit < limit_count
  }
}

spec fn is_open(share: Limited, open: [Bool]) -> Bool { open.get(share.limit) == some(true) }

spec fn is_cut_for(other: [Limited], shares: [Limited], open: [Bool], line_count: Int) -> Bool {
  line_count >= 0
    and are_within(other, line_count, open.size)
    and are_within(shares, line_count, open.size)
    and every at in 0..open.size { open[at] or of_limit(other, at) <= of_limit(shares, at) }
    and every at in 0..line_count {
      not has_open_share(other, at, open)
        or (of_line(other, at) <= of_line(shares, at)
          and every share in shares { share.line != at or is_open(share, open) })
    }
}

spec fn has_open_share(shares: [Limited], line: Int, open: [Bool]) -> Bool {
  any share in shares { share.line == line and is_open(share, open) }
}

proof fn cut_is_fullest(other: [Limited], shares: [Limited], open: [Bool], line_count: Int) {
  require is_cut_for(other, shares, open, line_count)
  claim other.sum(each => each.amount) <= shares.sum(each => each.amount)

  no_group_gains(other, shares, open, line_count, open.size + line_count)
}

// A share is grouped under its line if its limit is open, and otherwise under the limit.
// Each group has been given all that it can have.
spec fn group_of(share: Limited, open: [Bool]) -> Int {
  if is_open(share, open) { open.size + share.line } else { share.limit }
}

spec fn in_groups(shares: [Limited], from: Int, to: Int, open: [Bool]) -> Rupees {
  shares.sum(share => if from <= group_of(share, open) < to { share.amount } else { Rupees(0) })
}

proof fn no_group_gains(
  other: [Limited],
  shares: [Limited],
  open: [Bool],
  line_count: Int,
  groups: Int,
) {
  require is_cut_for(other, shares, open, line_count) and 0 <= groups <= open.size + line_count
  claim in_groups(other, 0, groups, open) <= in_groups(shares, 0, groups, open)

  if groups > 0 {
    last = groups - 1
    no_group_gains(other, shares, open, line_count, last)
    (theirs, ours) = (in_groups(other, last, groups, open), in_groups(shares, last, groups, open))
    prove in_groups(other, 0, groups, open) == in_groups(other, 0, last, open) + theirs
    if last < open.size and not open[last] {
      // This limit is full.
      prove theirs == of_limit(other, last) and ours == of_limit(shares, last)
    } else if last >= open.size and has_open_share(other, last - open.size, open) {
      // All of this line has been spent within the group.
      prove theirs <= of_line(other, last - open.size) and ours == of_line(shares, last - open.size)
    }
  }
}
