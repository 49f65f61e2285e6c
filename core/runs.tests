import random

// Puts other bytes on both sides of the runs, and returns the ranks of two limits.
fn ranks_of(runs: [Run], base: u32, low: Int, high: Int) -> (Int, Int) {
  var bytes = List.filled(3, u8(0xff))
  shape = write(edit bytes, runs, base)
  size = bytes.size - 3
  bytes.grow_by(padding, if low % 2 == 0 { 0 } else { 0xff })
  ranks(bytes[3..], size, shape, u32(max(0, low - base)), u32(max(0, high - base)))
}

fn plain_rank(runs: [Run], limit: Int) -> Int {
  runs.sum(run => (limit - run.start).clamp(0, run.length))
}

// Mostly short runs, with gaps and a few long runs on a scale that may make the set wide.
fn random_runs(edit rng: random.Rng) -> List<Run> {
  scale = 1 << rng.below(23)
  var end = rng.below(1000)
  List.filled_by(rng.between(1, 400), _ => {
    start = end + rng.below(scale)
    end = start + rng.between(1, if rng.chance(0.1) { scale } else { 3 })
    Run { start: u32(start), length: u32(end - start) }
  })
}

fn random_limit(edit rng: random.Rng, runs: [Run]) -> Int {
  run = runs[rng.below(runs.size)]
  run.start + rng.between(-2, run.length + 2)
}

test "ranks agree with counting from the start" (seed: u32) {
  var rng = random.new(seed)
  runs = random_runs(edit rng)
  base = u32(rng.between(0, runs[0].start))
  for _ in 0..20 {
    (low, high) = (random_limit(edit rng, runs), random_limit(edit rng, runs))
    expect ranks_of(runs, base, low, high) == (plain_rank(runs, low), plain_rank(runs, high))
  }
}

test "every range is right, for odd and even numbers of runs" {
  runs = List.filled_by(each(1, 2, 3, 15, 16, 17, 31, 32, 33, 65), at => Run {
    start: u32(2 * at + 1),
    length: 1,
  })

  for high in 0..=2 * runs.size {
    for low in 0..=high { expect ranks_of(runs, 1, low, high) == (low / 2, high / 2) }
  }
}

test "the longest run takes a few bytes" {
  runs = [Run { start: 0, length: 0xffff_ffff }]
  var bytes = List<u8>()
  _ = write(edit bytes, runs, 0)
  expect bytes.size == 12
  expect ranks_of(runs, 0, 7, 0xffff_ffff) == (7, 0xffff_ffff)
}

test "long runs that start late are read back" {
  runs = [
    Run { start: 5, length: 2_000_000_000 },
    Run { start: 3_000_000_000, length: 1_000_000_000 },
  ]
  expect ranks_of(runs, 0, 3_000_000_001, 4_000_000_000) == (2_000_000_001, 3_000_000_000)
}

test "a narrow set is all below a limit that only a wide one could reach" {
  runs = [Run { start: 2, length: 3 }, Run { start: 9, length: 1 }]
  limit = each(0x1_0000, 0x1_0003, 0xffff_ffff)
  expect ranks_of(runs, 0, limit, limit) == (4, 4)
}

test "a set is right on both sides of becoming wide" {
  end = each(0xfffe, 0xffff, 0x1_0000, 0x1_0001)
  runs = [Run { start: 0, length: 3 }, Run { start: u32(end - 2), length: 2 }]
  expect ranks_of(runs, 0, end - 1, end) == (4, 5)
  expect ranks_of(runs, 0, end - 2, 0xffff_ffff) == (3, 5)
}
