// The sizes and places that the generated tests draw.

import random
import rangemap { Cell }

// Floats hold some of these exactly, and some not.
const cell_sizes = [1.0, 0.05, 0.1, 0.3, 0.001, 7.0]

// A test's place is up to 2^Scale cells from (0, 0), which leaves room in the world for a long ray.
pub type Scale = Int where 0 <= it <= 33

// How many cells a short ray goes along one axis.
pub type Run = Int where -15 <= it <= 15

pub fn one_of(choices: [F64], edit rng: random.Rng) -> F64 { choices[rng.below(choices.size)] }

pub fn any_cell_size(edit rng: random.Rng) -> F64 { one_of(cell_sizes, edit rng) }

// A whole number from -2^power to 2^power.
pub fn number_within(power: Int, edit rng: random.Rng) -> Int {
  rng.below((2 << power) + 1) - (1 << power)
}

pub fn cell_within(power: Int, edit rng: random.Rng) -> Cell {
  Cell { x: number_within(power, edit rng), y: number_within(power, edit rng) }
}
