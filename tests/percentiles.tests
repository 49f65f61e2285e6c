import random
import tripindex { BadPercentile }
import ../test/support/trips { Trip, timed_index }
import ./plain
import ./worlds { block_roads, loops, six_trips }

test "a percentile is the shortest time that enough of them don't exceed" {
  index = six_trips()
  for (percentile, time) in [(0, 30), (33, 30), (34, 35), (66, 35), (67, 62), (100, 62)] {
    expect index.follow([0, 1]).time_at(percentile) == time
  }

  expect index.follow([1]).time_at(50) == 8 and index.follow([1]).time_at(51) == 20
}

test "with no timed passage there's no time" {
  expect six_trips().follow([0, 1, 3]).time_at(each(0, 50, 100)) is none
  expect loops(1, [[0]]).index().follow([0]).time_at(50) is none
}

test "other percentiles are refused, even with no timed passage" {
  index = six_trips()
  wrong = each(101, -1, Int.min_value(), Int.max_value())
  expect index.follow([0, 1]).time_at(wrong) fails BadPercentile { .. }
  expect index.follow([0, 1, 3]).time_at(wrong) fails BadPercentile { .. }
}

expect "{BadPercentile { percentile: 101 }}" == "the percentile 101 isn't from 0 to 100"

test "every percentile agrees with trying each time" (seed: u32) {
  var rng = random.new(seed)
  times = List.filled_by(rng.between(1, 25), _ => rng.below(20))
  index = timed_index(
    block_roads(),
    times.map(time => Trip { segments: [0], seconds: [some(time)].list() }),
  )
  for percentile in 0..=100 {
    expect index.follow([0]).time_at(percentile) == plain.time_at(times, percentile)
  }
}
