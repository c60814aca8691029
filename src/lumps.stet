// Finds which amounts a customer has lumped together in one line.
import ./values { Rupees }

// The search is exponential, so it's bounded. It tries every choice among this many amounts.
// Among any more, it still finds a lump of one or two, or of all but one or two.
pub const most_tried_in_full = 13
const most_steps = 1 << (most_tried_in_full - 1)

// Returns the positions of some amounts that add up to `target`, and prefers earlier ones.
pub fn find(amounts: [Rupees], target: Rupees) -> List<Int>? {
  left_out = amounts.sum() - target
  if target < 0 or left_out < 0 { return none }

  // The side with less money usually has fewer parts, so it gets the steps.
  if target <= left_out {
    search(amounts, target, most_steps) else leave_out(amounts, left_out, 0)
  } else {
    leave_out(amounts, left_out, most_steps) else search(amounts, target, 0)
  }
}

// Finds a lump wherever `find` does, but prefers the one whose last amount is earliest. Unless one
// amount is the target, that preference is exact among 13.
pub fn find_earliest(amounts: [Rupees], target: Rupees) -> List<Int>? {
  left_out = amounts.sum() - target
  if left_out < 0 { return none }

  steps = if left_out < target { most_steps } else { 0 }
  found = search(amounts, target, most_steps) else leave_out(amounts, left_out, steps)
  most_of_first(amounts[..found?.last() else amounts.size], target) else found
}

// A lump that's too large for `search` is often the first so many amounts, but for one or two.
fn most_of_first(amounts: [Rupees], target: Rupees) -> List<Int>? {
  var left_out = -target, steps_left = most_steps
  for at, amount in amounts {
    left_out += amount
    if left_out < 0 { continue }
    if leave_out(amounts[..=at], left_out, 0) is some(lump) { return lump }
    steps_left -= at
    if steps_left < 0 { break }
  }

  none
}

// Returns the positions of the amounts that remain once the latest that add up to `left_out` go.
fn leave_out(amounts: [Rupees], left_out: Rupees, steps: Int) -> List<Int>? {
  from_the_end = Set.of(try search(amounts.reversed(), left_out, steps))
  List.filled_by(amounts.size, at => at).filter(at => not from_the_end.has(amounts.size - 1 - at))
}

// It takes no steps to find one amount or two.
fn search(amounts: [Rupees], target: Rupees, take steps_left: Int) -> List<Int>? {
  if target == 0 { return [] }

  // Among many amounts, several often add up to the target by chance. One is the likelier answer.
  if amounts.find(target) is some(at) { return [at] }

  // This is much quicker than trying the pairs.
  if steps_left == 0 and amounts.all(amount => amount * 2 < target) { return none }

  // Each sum that has been reached, and the position of the amount that completed it.
  var sums = List<Rupees>(), completed_by = Map<Rupees, Int>()
  for at, amount in amounts {
    if amount <= 0 or amount >= target { continue }
    if completed_by.has(target - amount) {
      return parts_of(target - amount, amounts, completed_by) + [at]
    }

    extended = min(sums.size, steps_left)
    steps_left -= extended
    for sum in [amount] + sums[..extended].map(earlier => earlier + amount) {
      if sum < target and not completed_by.has(sum) {
        completed_by[sum] = at
        sums.push(sum)
      }
    }
  }

  none
}

fn parts_of(sum: Rupees, amounts: [Rupees], completed_by: Map<Rupees, Int>) -> List<Int> {
  var parts = List<Int>(), rest = sum
  while rest > 0 {
    at = completed_by[rest]
    parts.push(at)
    rest -= amounts[at]
  }

  parts.reversed()
}
