import random

// Often on or beside the edge of a block or a checkpoint.
fn random_rank(most: Int, edit rng: random.Rng) -> u32 {
  step = [1, block_size, spacing / 2][rng.below(3)]
  u32((rng.between(0, most / step) * step + rng.between(-1, 1)).clamp(0, most))
}

test "just the stretches of a range that reach a position are counted and found" (seed: u32) {
  var rng = random.new(seed)
  far_share = [0.0001, 0.01, 1.0][rng.below(3)]
  reaches = List.filled_by(random_rank(5 * spacing, edit rng), _ => {
    u8(rng.below(if rng.chance(far_share) { max_street_size } else { 2 }))
  })

  tally = Tally(reaches)
  for position in [0, 1, 2, u8(rng.below(max_street_size)), max_street_size - 1] {
    end = if rng.chance(0.3) { u32(reaches.size) } else { random_rank(reaches.size, edit rng) }
    start = random_rank(end, edit rng)
    var expected = List<(Int, u8)>(), found = List<(Int, u8)>()
    for rank in start..end {
      if reaches[rank] >= position { expected.push((rank, reaches[rank])) }
    }

    tally.each(start, end, position, (rank, reach) => found.push((rank, reach)))
    expect found == expected and tally.count(start, end, position) == expected.size
  }
}

test "a stretch takes little more than a byte, however long its street is" {
  expect Tally(List.filled(2 * spacing, u8(each(0, 127)))).size_in_bytes() == 16_384 + 1024
}
