import random

fn written(runs: [Run], choice_count: Size) -> List<u8> {
  var bytes = List<u8>()
  write(edit bytes, runs, choice_count)
  bytes.grow_by(padding, 0xff)
  bytes
}

fn plain_rank(runs: [Run], choice: u32, position: u32) -> Int {
  var left = Int(position), count = 0
  for run in runs {
    taken = min(left, Int(run.length))
    if run.choice == choice { count += taken }
    left -= taken
  }

  count
}

// Mostly short runs, with a few that are long enough to be split.
fn random_runs(edit rng: random.Rng, choice_count: Int) -> List<Run> {
  usual = rng.between(1, 9)
  List.filled_by(rng.between(1, 400), _ => {
    longest = if rng.chance(0.02) { 2000 } else { usual }
    Run { choice: u32(rng.below(choice_count)), length: u32(rng.between(1, longest)) }
  })
}

fn random_range(edit rng: random.Rng, runs: [Run]) -> (u32, u32) {
  size = runs.sum(run => Int(run.length))
  start = rng.between(0, size)
  (u32(start), u32(rng.between(start, if rng.chance(0.5) { size } else { min(size, start + 9) })))
}

test "ranks agree with counting from the start" (seed: u32) {
  var rng = random.new(seed)
  choice_count = rng.between(1, 9)
  runs = random_runs(edit rng, choice_count)
  bytes = written(runs, choice_count)
  for _ in 0..20 {
    (start, end) = random_range(edit rng, runs)
    choice = u32(rng.below(choice_count))
    expected = (plain_rank(runs, choice, start), plain_rank(runs, choice, end))
    expect Runs(bytes, u32(choice_count)).ranks(choice, start, end) == expected
  }
}

test "the counts in a range agree with counting from the start" (seed: u32) {
  var rng = random.new(seed)
  choice_count = rng.between(1, 9)
  runs = random_runs(edit rng, choice_count)
  bytes = written(runs, choice_count)
  for _ in 0..5 {
    (start, end) = random_range(edit rng, runs)
    expect Runs(bytes, u32(choice_count)).counts(start, end) == List.filled_by(choice_count, at => {
      plain_rank(runs, u32(at), end) - plain_rank(runs, u32(at), start)
    })
  }
}

test "every range is right, on both sides of each checkpoint" {
  runs = List.filled_by(each(15, 16, 17, 31, 32, 33, 64, 97), at => Run {
    choice: u32(at % 2),
    length: 1,
  })

  bytes = written(runs, 2)
  for end in 0..=runs.size {
    for start in 0..=end {
      expect Runs(bytes, 2).ranks(1, u32(start), u32(end)) == (start / 2, end / 2)
      expect Runs(bytes, 2).counts(u32(start), u32(end))[1] == end / 2 - start / 2
    }
  }
}

test "the longest run takes a few bytes" {
  bytes = written([Run { choice: 0, length: 0xffff_ffff }], 1)
  expect bytes.size == header_size + 4 + padding
  expect Runs(bytes, 1).ranks(0, 7, 0xffff_ffff) == (7, 0xffff_ffff)
}

test "long runs among very many choices are read back" {
  runs = [Run { choice: 69_999, length: 3_000_000_000 }, Run { choice: 5, length: 1_000_000_000 }]
  bytes = written(runs, 70_000)
  expect Runs(bytes, 70_000).ranks(5, 3_000_000_001, 4_000_000_000) == (1, 1_000_000_000)
}
