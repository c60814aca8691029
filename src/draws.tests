// Helpers for the tests that draw their books.
import random { Rng }

pub fn one_of<T: Copy>(edit rng: Rng, choices: [T]) -> T { choices[rng.below(choices.size)] }

// Each name has one chance in three.
pub fn some_of(edit rng: Rng, names: [Text]) -> List<Text> { names.filter(_ => rng.below(3) == 0) }

// The items whose bits are set. Counting up to `1 << items.size` tries every choice.
pub fn picked<T: Copy>(items: [T], bits: Int) -> List<T> {
  List.filled_by(items.size, at => at).filter(at => ((bits >> at) & 1) == 1).map(at => items[at])
}
