import random

expect find([100, 200, 400], 500) == [0, 2]
expect find([100, 200, 400], each(250, 701)) is none
expect find([100, 100, 100], 100) == [0]
expect find([100, 100, 100], 200) == [0, 1]

type Few = List<u8> where it.size <= 13

test "among a few amounts, a lump is found whenever there is one" (few: Few, choice: u16) {
  amounts = few.map(paise => Rupees.units(paise))
  target = List
    .filled_by(few.size, at => at)
    .filter(at => ((choice >> at) & 1) == 1)
    .sum(at => amounts[at])
  found = find(amounts, target) else panic("the lump was missed")
  expect found.sum(at => amounts[at]) == target and Set.of(found).size == found.size
}

test "the last choice among 13 amounts is still reached" {
  amounts = List.filled_by(13, at => Rupees(1 << at))
  expect search(amounts, 8191, most_steps) == List.filled_by(13, at => at)
}

test "among many amounts, the two that were left out are found" {
  amounts = List.filled_by(300, at => Rupees(1_000_000 + at * at * at * at))
  found = find(amounts, amounts.sum() - amounts[0] - amounts[7]) else panic("the lump was missed")
  expect found.size == 298 and not found.has(0) and not found.has(7)
}

test "one amount is taken to be left out, and not two that come to the same" {
  expect find([300, 5000, 100, 200], 5300) == [1, 2, 3]
}

// Their sizes run from paise to crores, so that one or two can outweigh all the others.
fn draw_amounts(edit rng: random.Rng) -> List<Rupees> {
  digits = 1 + rng.below(6)
  var amounts = List.filled_by(rng.below(60), _ => Rupees.units(rng.below(10.pow(digits))))
  for _ in 0..2 {
    amounts.push(Rupees.units(rng.below(10.pow(1 + rng.below(10)))))
  }

  amounts
}

test "among any amounts, a lump of one or two is found, and so is one of all the others" (
  seed: Int,
) {
  var rng = random.new(seed)
  var amounts = draw_amounts(edit rng)
  few = amounts.last_items(1 + rng.below(2)).sum()
  rng.shuffle(edit amounts)
  for target in [few, amounts.sum() - few] {
    found = find(amounts, target) else panic("the lump was missed")
    expect found.sum(at => amounts[at]) == target and Set.of(found).size == found.size
  }
}

// ## The lump that ends earliest

// Counting in binary tries the choices by their last amount, then by the one before it, and so on.
fn earliest_of_all(amounts: [Rupees], target: Rupees) -> List<Int>? {
  for choice in 0..(1 << amounts.size) {
    lump = List.filled_by(amounts.size, at => at).filter(at => ((choice >> at) & 1) == 1)
    if lump.sum(at => amounts[at]) == target { return lump }
  }

  none
}

test "among a few amounts, the lump that ends earliest is found" (seed: Int) {
  var rng = random.new(seed)
  largest = 2 + rng.below(300)
  drawn = List.filled_by(1 + rng.below(13), _ => Rupees(1 + rng.below(largest)))
  target = Rupees(1) + drawn.filter(_ => rng.below(4) > 0).sum()
  amounts = drawn.filter(amount => amount != target)
  expect find_earliest(amounts, target) == earliest_of_all(amounts, target)
}

test "a lump of most of the amounts still ends as early as it can" {
  expect find_earliest([1, 10, 4, 5, 8], 19) == [1, 2, 3]
}

test "among many amounts, the first so many but for two are preferred to a later lump" {
  first = List.filled_by(30, at => Rupees(10_000_000 + at * at * at * at * at))
  target = first.sum() - first[3] - first[17]
  later: List<Rupees> = if each(false, true) { [target - first[0]] } else { [] }
  expect find_earliest(first + List.filled(200, Rupees(77_777_777.77)) + later, target)
    == List.filled_by(30, at => at).filter(at => at != 3 and at != 17)
}

test "asking for the earliest lump never loses one" (seed: Int) {
  var rng = random.new(seed)
  var amounts = draw_amounts(edit rng)
  few = amounts.last_items(1 + rng.below(4)).sum()
  rng.shuffle(edit amounts)
  for target in [few, amounts.sum() - few] {
    if find(amounts, target) is none { continue }
    found = find_earliest(amounts, target) else panic("the lump was missed")
    expect found.sum(at => amounts[at]) == target and Set.of(found).size == found.size
  }
}
