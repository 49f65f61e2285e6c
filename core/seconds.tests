import random

fn stored(times: [Int]) -> Seconds {
  var seconds = Seconds()
  for time in times { seconds.push(time) }
  seconds
}

test "any range adds up to what was pushed" (seed: u32) {
  var rng = random.new(seed)
  edges = [0, 1, 254, 255, 256, 510, 65_535, 65_536, max_seconds]
  times = List.filled_by(rng.below(4 * spacing), _ => {
    if rng.chance(0.3) { edges[rng.below(edges.size)] } else { rng.below(300) }
  })

  seconds = stored(times)
  expect seconds.size() == times.size
  for end in 0..=times.size {
    start = rng.between(0, end)
    expect seconds.between(start, end) == times[start..end].sum()
  }
}

test "a sum may need more than 32 bits" {
  expect stored(List.filled(100_000, max_seconds)).between(0, 100_000) == 8_640_000_000
}

test "a time under four minutes takes little more than a byte" {
  expect stored(List.filled(1024, 239)).size_in_bytes() == 1024 + 128
}
