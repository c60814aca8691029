import random

expect find([100, 200, 400], 500) == [0, 2]
expect find([100, 200, 400], each(250, 701)) is none
expect find([100, 100, 100], 100) == [0]
expect find([100, 100, 100], 200) == [0, 1]

type Few = List<u8> where it.size <= 13

test "among a few amounts, a lump is found whenever there is one" (few: Few, choice: u16) {
  amounts = few.map(paise => Rupees.units(paise))
  target = List
    .filled_by(few.size, at => at)
    .filter(at => ((choice >> at) & 1) == 1)
    .sum(at => amounts[at])
  found = find(amounts, target) else panic("the lump was missed")
  expect found.sum(at => amounts[at]) == target and Set.of(found).size == found.size
}

test "the last choice among 13 amounts is still reached" {
  amounts = List.filled_by(13, at => Rupees(1 << at))
  expect search(amounts, 8191, most_steps) == List.filled_by(13, at => at)
}

test "among many amounts, the two that were left out are found" {
  amounts = List.filled_by(300, at => Rupees(1_000_000 + at * at * at * at))
  found = find(amounts, amounts.sum() - amounts[0] - amounts[7]) else panic("the lump was missed")
  expect found.size == 298 and not found.has(0) and not found.has(7)
}

test "one amount is taken to be left out, and not two that come to the same" {
  expect find([300, 5000, 100, 200], 5300) == [1, 2, 3]
}

// Their sizes run from paise to crores, so that one or two can outweigh all the others.
fn draw_amounts(edit rng: random.Rng) -> List<Rupees> {
  digits = 1 + rng.below(6)
  var amounts = List.filled_by(rng.below(60), _ => Rupees.units(rng.below(10.pow(digits))))
  for _ in 0..2 {
    amounts.push(Rupees.units(rng.below(10.pow(1 + rng.below(10)))))
  }

  amounts
}

test "among any amounts, a lump of one or two is found, and so is one of all the others" (
  seed: Int,
) {
  var rng = random.new(seed)
  var amounts = draw_amounts(edit rng)
  few = amounts.last_items(1 + rng.below(2)).sum()
  rng.shuffle(edit amounts)
  for target in [few, amounts.sum() - few] {
    found = find(amounts, target) else panic("the lump was missed")
    expect found.sum(at => amounts[at]) == target and Set.of(found).size == found.size
  }
}
