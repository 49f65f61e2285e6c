import random

test "a range is clear just when none of its positions is blank" (seed: u32) {
  var rng = random.new(seed)
  share = [0.0, 0.01, 0.1, 0.9, 1.0][rng.below(5)]
  size = rng.below(4) * word_size + [0, 1, word_size - 1, rng.below(word_size)][rng.below(4)]
  positions = List.filled_by(size, at => u32(at)).filter(_ => rng.chance(share))
  blanks = Blanks(positions, size)
  for end in 0..=size {
    for start in [0, rng.between(0, end), max(end - 1, 0), end] {
      expect blanks.is_clear(start, end) == not positions.any(at => start <= at < end)
    }
  }
}

test "the size is a bit and a half for each position, wherever the blanks are" {
  expect Blanks([u32(each(0, 500, 1022))], 1023).size_in_bytes() == 128 + 64
}
