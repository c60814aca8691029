// Finds which amounts a customer has lumped together in one line.
import ./values { Rupees }

// The search is exponential, so it's bounded. This many steps try every choice among 13 amounts.
// Among any more, it still finds a lump of one or two, or of all but one or two.
const most_steps = 4096

// Returns the positions of some amounts that add up to `target`, and prefers earlier ones.
pub fn find(amounts: [Rupees], target: Rupees) -> List<Int>? {
  left_out = amounts.sum() - target
  if left_out < 0 { return none }
  if target <= left_out { return search(amounts, target) }

  from_the_end = Set.of(try search(amounts.reversed(), left_out))
  List.filled_by(amounts.size, at => at).filter(at => not from_the_end.has(amounts.size - 1 - at))
}

fn search(amounts: [Rupees], target: Rupees) -> List<Int>? {
  if target == 0 { return [] }

  // Among many amounts, several often add up to the target by chance. One is the likelier answer.
  if amounts.find(target) is some(at) { return [at] }

  // Each sum that has been reached, and the position of the amount that completed it.
  var sums = List<Rupees>(), completed_by = Map<Rupees, Int>(), steps = 0
  for at, amount in amounts {
    if amount <= 0 or amount >= target { continue }
    if completed_by.has(target - amount) {
      return parts_of(target - amount, amounts, completed_by) + [at]
    }

    extended = min(sums.size, most_steps - steps)
    steps += extended
    for sum in [amount] + sums[..extended].map(earlier => earlier + amount) {
      if sum < target and not completed_by.has(sum) {
        completed_by[sum] = at
        sums.push(sum)
      }
    }
  }

  none
}

fn parts_of(sum: Rupees, amounts: [Rupees], completed_by: Map<Rupees, Int>) -> List<Int> {
  var parts = List<Int>(), rest = sum
  while rest > 0 {
    at = completed_by[rest]
    parts.push(at)
    rest -= amounts[at]
  }

  parts.reversed()
}
