import random

fn random_numbers(bits: Int, edit rng: random.Rng) -> List<u32> {
  List.filled_by(rng.below(300), _ => {
    u32(if rng.chance(0.05) { (1 << bits) - 1 } else { rng.below(1 << bits) })
  })
}

test "packed numbers of every width are read back" (seed: u32) {
  var rng = random.new(seed)
  for bits in 0..=32 {
    numbers = random_numbers(bits, edit rng)
    packed = Packed(numbers, u32((1 << bits) - 1))
    expect List.filled_by(numbers.size, at => packed.get(at)) == numbers
  }
}

test "ascending numbers are read back and ranked exactly, with repeats and gaps" (seed: u32) {
  var rng = random.new(seed)
  numbers =
    (random_numbers(rng.below(33), edit rng) + random_numbers(rng.below(33), edit rng)).sorted()
  most = each(numbers.last() else 0, u32.max_value())
  ascending = Ascending(numbers, most)
  for step in [1, rng.between(2, 3 * group_size)] {
    var cursor = Cursor()
    for at in 0..numbers.size by step { expect ascending.read(edit cursor, at) == numbers[at] }
  }

  for near in numbers + [0, u32(rng.below(1 << 32))] {
    for limit in [near -% 1, near, near +% 1] {
      if limit <= most {
        expect ascending.rank(limit) == numbers.count(number => number < limit)
      }
    }
  }
}

test "no numbers take no memory" {
  expect Ascending([], 7).size_in_bytes() == 0 and Ascending([], 7).rank(each(0, 7)) == 0
}

test "numbers that are close together take under three bits each" {
  expect Ascending(List.filled_by(8000, at => u32(at)), 8000).size_in_bytes() < 3000
}

test "a subset of any share ranks its members exactly" (seed: u32) {
  var rng = random.new(seed)
  size = u32(rng.below(1 << rng.below(12)))
  share = [0.0, 0.01, 0.3, 0.5, 0.99, 1.0][rng.below(6)]
  members = List.filled_by(size, at => u32(at)).filter(_ => rng.chance(share))
  subset = Subset(members, size)
  for limit in 0..=size {
    expect subset.rank(limit) == members.partition_point(member => member < limit)
  }
}

test "a subset that has every number takes no memory" {
  expect Subset(List.filled_by(1000, at => u32(at)), 1000).size_in_bytes() == 0
}
