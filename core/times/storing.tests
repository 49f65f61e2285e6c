import random

fn stored(times: [Int?]) -> Seconds {
  var seconds = Seconds()
  for time in times { seconds.push(time) }
  seconds
}

test "any range that has no blank adds up to what was pushed" (seed: u32) {
  var rng = random.new(seed)
  edges = [0, 1, 253, 254, 255, 256, 508, 510, 65_535, 65_536, max_seconds]
  (blank_share, edge_share) = ([0.0, 0.002, 0.3][rng.below(3)], [0.0, 0.01, 0.4][rng.below(3)])
  times: List<Int?> = List.filled_by(rng.below(4 * spacing), _ => {
    if rng.chance(blank_share) { return none }
    if rng.chance(edge_share) { edges[rng.below(edges.size)] } else { rng.below(full_byte) }
  })

  seconds = stored(times)
  expect seconds.size() == times.size
  for end in 0..=times.size {
    start = rng.between((times[..end].find_last_where(time => time is none) else -1) + 1, end)
    expect seconds.between(start, end) == times[start..end].sum(time => time else 0)
  }
}

test "reordered seconds are stored as if they were pushed in that order" (seed: u32) {
  var rng = random.new(seed), ranges = List<(u32, u32)>()
  choices: [Int?] = [none, 0, 253, 254, 255, max_seconds]
  kinds = rng.between(1, choices.size)
  times = List.filled_by(rng.below(4 * spacing), _ => choices[rng.below(kinds)])
  var start = 0
  while start < times.size {
    end = min(start + rng.between(1, 1 << rng.below(10)), times.size)
    ranges.push((u32(start), u32(end)))
    start = end
  }

  rng.shuffle(edit ranges)
  found = stored(times).reordered(ranges)
  expected = stored(ranges.flat_map(range => times[range.0..range.1].list()))
  expect found.bytes == expected.bytes and found.excesses == expected.excesses
  expect found.checkpoints == expected.checkpoints
}

test "a sum may need more than 32 bits" {
  expect stored(List.filled(100_000, some(max_seconds))).between(0, 100_000) == 8_640_000_000
}

test "a range has a blank just when one of its times is none" (seed: u32) {
  var rng = random.new(seed)
  share = [0.0, 0.002, 0.01, 0.1, 0.9, 1.0][rng.below(6)]
  size = rng.below(4) * spacing + [0, 1, spacing - 1, rng.below(spacing)][rng.below(4)]
  times = List.filled_by(size, _ => if rng.chance(share) { none } else { some(rng.below(300)) })
  seconds = stored(times)
  for end in 0..=size {
    for start in [
      0,
      rng.between(0, end),
      max(end - 1, 0),
      max(end - rng.between(1, 2 * window_size), 0),
      end,
    ] {
      expect seconds.has_blank(start, end) == times[start..end].has(none)
    }
  }
}

test "a lone blank is in just the ranges that include it, on either side of a checkpoint" {
  size = 3 * spacing + each(0, 40)
  blank = each(0, spacing - 1, spacing, spacing + 100, 2 * spacing - 1, size - 1)
  seconds = stored(List.filled_by(size, at => if at == blank { none } else { some(7) }))
  edges = [0, blank, spacing, 2 * spacing, 3 * spacing, size].flat_map(at => [at - 1, at, at + 1])
  for start in edges {
    for end in edges.filter(end => 0 <= start <= end <= size) {
      expect seconds.has_blank(start, end) == (start <= blank < end)
    }
  }
}

test "a blank, or a time under four minutes, takes little more than a byte" {
  expect stored(List.filled(1024, each(some(239), none))).size_in_bytes() == 1024 + 64
}
