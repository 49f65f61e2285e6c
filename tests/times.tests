import random
import tripindex { Builder, NextTurns, TimeError, Turn }
import ../test/support/trips { Trip, timed_index }
import ./plain
import ./worlds { World, block_roads, commuter_world, loops, random_world, six_trips }

test "timed trips count like any others" {
  index = six_trips()
  expect index.follow([0, 1]).count() == 4 and index.follow([1]).count() == 6
  expect index.follow([0, 1]).next_turns()
    == NextTurns { turns: [Turn { segment: 2, count: 2 }, Turn { segment: 3, count: 1 }], ended: 1 }
  expect index.divide([0, 1, 3], 1).map(piece => Int(piece.count)) == [1]
}

test "a timed trip is refused for its first fault, and leaves nothing behind" {
  var builder = Builder(block_roads())
  expect builder.add_timed([0, 2], [5]) fails :disconnected(1)
  expect builder.add_timed([0, 2], [5, 6]) fails :disconnected(1)
  expect builder.add_timed([0, 5], [5, -1]) fails :unknown_segment(1)
  expect builder.add_timed([], [5]) fails :empty
  expect builder.add_timed([], []) fails :empty
  expect builder.add_timed([0, 1], [90_000]) fails :wrong_count(2, 1)
  expect builder.add_timed([0, 1], []) fails :wrong_count(2, 0)
  expect builder.add_timed([0, 1], [1, 2, 3]) fails :wrong_count(2, 3)
  expect builder.add_timed([0, 1, 2], [5, 86_401, 90_000]) fails :out_of_range(1)
  expect builder.add_timed(
    [0],
    [each(-1, 1 << 32, Int.min_value(), Int.max_value())],
  ) fails :out_of_range(0)
  builder.add_timed([0, 1], [0, 86_400])

  index = builder.finish()
  expect index.follow([0]).count() == 1 and index.follow([0]).times() == [0]
  expect index.follow([0, 1]).times() == [86_400]
}

expect "{TimeError.wrong_count(2, 1)}"
  == "the number of times is 1, but the number of segments is 2"

expect "{TimeError.out_of_range(1)}" == "the time at position 1 isn't from 0 to 86400 seconds"

test "a route's times are those of its timed passages" {
  index = six_trips()
  expect index.follow([0, 1]).timed_count() == 3 and index.follow([0, 1]).times() == [30, 35, 62]
  expect index.follow([1]).timed_count() == 4 and index.follow([1]).times() == [5, 8, 20, 50]

  untimed = index.follow([0, 1, 3])
  expect untimed.count() == 1 and untimed.timed_count() == 0 and untimed.times() == []
  expect index.follow([4]).timed_count() == 0 and index.follow([2, 4]).times() == []
}

test "each time around a loop has its own time" {
  var builder = Builder(block_roads())
  builder.add_timed([0, 1, 2, 4, 0, 1, 2, 4, 0], [1, 2, 3, 4, 5, 6, 7, 8, 9])
  index = builder.finish()
  expect index.follow([0, 1, 2, 4, 0]).times() == [15, 35]
  expect index.follow([0]).times() == [1, 5, 9]
}

test "a time may need more than 32 bits" {
  lap: List<u32> = [0, 1, 2, 4]
  var builder = Builder(block_roads())
  builder.add_timed(lap.repeat(25_000), List.filled(100_000, 86_400))
  index = builder.finish()
  expect index.follow(lap.repeat(25_000)).times() == [8_640_000_000]
  expect index.follow([4, 0]).times() == List.filled(24_999, 172_800)
}

test "cars that came the same way keep their own times when they part" {
  trips = List.filled_by(12, at => Trip {
    segments: [0, 1, u32(2 + at % 3), u32(at % 2)],
    seconds: if at % 5 == 0 {
      none
    } else {
      [at, 20 * at, 400 * at, 7000 * at].map(time => some(time))
    },
  })

  index = timed_index(loops(5, []).roads, trips)
  for trip in trips {
    for start in 0..3 {
      route = trip.segments[start..]
      expect index.follow(route).times() == plain.times(trips, route)
    }
  }
}

fn expect_plain_times(world: World, edit rng: random.Rng) {
  trips = world.timed_trips(each(false, true), edit rng)
  index = timed_index(world.roads, trips)
  for _ in 0..10 {
    route = world.random_route(edit rng)
    (passages, expected) = (index.follow(route), plain.times(trips, route))
    expect passages.times() == expected and passages.timed_count() == expected.size
    expect passages.count() == plain.count(world.trips, route)
  }
}

test "times agree with reading every trip" (seed: u32) {
  var rng = random.new(seed)
  expect_plain_times(random_world(edit rng), edit rng)
}

test "times are right on long and busy streets" (seed: u32, is_repeated: Bool) {
  var rng = random.new(seed)
  (most, repeats) = if is_repeated { (12, 20) } else { (400, 1) }
  expect_plain_times(commuter_world(edit rng, rng.between(1, most), repeats), edit rng)
}

test "the few cars that drove on are found among the many that stopped" {
  trips = List.filled_by(3000, at => {
    segments: List<u32> = if at % 700 == 0 { [0, 1, 2] } else { [0, 1] }
    Trip { segments, seconds: segments.map(segment => some(at + segment)) }
  })

  index = timed_index(block_roads(), trips)
  expect index.follow([2]).times() == [2, 702, 1402, 2102, 2802]
  expect index.follow([1]).times() == List.filled_by(3000, at => at + 1)
}
