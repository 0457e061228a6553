// Random draws that are made from `below` and `float`, which Stet keeps the same in every release.
import random { Rng }

// A number from `low` to `high`, including both.
pub fn between(edit rng: Rng, low: Int, high: Int) -> Int {
  require low <= high
  claim low <= result <= high

  low + rng.below(high - low + 1)
}

pub fn chance(edit rng: Rng, probability: F64) -> Bool { rng.float() < probability }

pub fn choice<T: Copy>(edit rng: Rng, items: [T]) -> T? {
  if items.is_empty() { none } else { items[rng.below(items.size)] }
}
