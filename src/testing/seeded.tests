// Random numbers that are the same in every run.
import random

// Draws numbers from a seed, and keeps them. Its keys come from the seed too.
pub data Seeded { rng: random.Rng = random.new(0), drawn: List<Int> = [] }

pub Seeded is Random {
  fn below(edit self, n: Int) -> Int {
    number = @rng.below(n)
    @drawn.push(number)
    number
  }

  fn bytes(edit self, n: Int) -> List<u8> { @rng.bytes(n) }
}
