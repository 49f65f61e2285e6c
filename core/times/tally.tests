import random

// Often on or beside the edge of a block or a checkpoint.
fn random_rank(most: Int, edit rng: random.Rng) -> u32 {
  step = [1, block_size, spacing / 2][rng.below(3)]
  u32((rng.between(0, most / step) * step + rng.between(-1, 1)).clamp(0, most))
}

test "just the stretches of a range that reach a position are counted and found" (seed: u32) {
  var rng = random.new(seed)
  far_share = [0.0001, 0.01, 1.0][rng.below(3)]
  first_share = [0.0, 0.3, 1.0][rng.below(3)]
  var counts = [0, 0]
  all = List.filled_by(random_rank(5 * spacing, edit rng), _ => {
    reach = u8(rng.below(if rng.chance(far_share) { max_street_size } else { 2 }))
    begins_trip = rng.chance(first_share)
    counts[Int(begins_trip)] += 1
    Found { reach, is_first: begins_trip, index: counts[Int(begins_trip)] - 1 }
  })

  tally = Tally(all.map(stretch => byte_for(stretch.reach, stretch.is_first)))
  for position in [0, 1, 2, u8(rng.below(max_street_size)), max_street_size - 1] {
    end = if rng.chance(0.3) { u32(all.size) } else { random_rank(all.size, edit rng) }
    start = random_rank(end, edit rng)
    expected = all[start..end].filter(stretch => stretch.reach >= position)
    var found = List<Found>()
    tally.each(start, end, position, stretch => found.push(stretch))
    expect found == expected and tally.count(start, end, position) == expected.size
  }
}

test "a stretch takes little more than a byte, however long its street is" {
  expect Tally(List.filled(2 * spacing, byte_for(each(0, 127), true))).size_in_bytes()
    == 16_384 + 1152
}
