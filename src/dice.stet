// Random choices for making wild hills. They all go through `below`, since the library promises
// that it gives the same numbers on every machine and in every release.
import random { Rng }

pub type Dice { rng: Rng }

pub fn Dice.new(seed: Int) -> Dice { Dice { rng: random.new(seed) } }

// Both ends are included.
pub fn Dice.between(edit self, low: Int, high: Int) -> Int { low + @rng.below(high - low + 1) }

pub fn Dice.one_in(edit self, chances: Int) -> Bool { @rng.below(chances) == 0 }

pub fn Dice.pick<T: Copy>(edit self, choices: [T]) -> T { choices[@rng.below(choices.size)] }
