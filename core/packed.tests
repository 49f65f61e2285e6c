import random

fn random_numbers(bits: Int, edit rng: random.Rng) -> List<u32> {
  List.filled_by(rng.below(300), _ => {
    u32(if rng.chance(0.05) { (1 << bits) - 1 } else { rng.below(1 << bits) })
  })
}

test "packed numbers of every width are read back" (seed: u32) {
  var rng = random.new(seed)
  for bits in 0..=32 {
    numbers = random_numbers(bits, edit rng)
    packed = Packed(numbers)
    expect List.filled_by(numbers.size, at => packed.get(at)) == numbers
  }
}

test "ascending numbers are ranked exactly, with repeats and gaps" (seed: u32) {
  var rng = random.new(seed)
  numbers =
    (random_numbers(rng.below(33), edit rng) + random_numbers(rng.below(33), edit rng)).sorted()
  ascending = Ascending(numbers)
  for near in numbers + [0, u32(rng.below(1 << 32))] {
    for limit in [near -% 1, near, near +% 1] {
      expect ascending.rank(limit) == numbers.count(number => number < limit)
    }
  }
}

test "no numbers take no memory" {
  expect Ascending([]).size_in_bytes() == 0 and Ascending([]).rank(each(0, 7)) == 0
}

test "numbers that are close together take under a byte each" {
  expect Ascending(List.filled_by(10_000, at => u32(at))).size_in_bytes() < 10_000
}
