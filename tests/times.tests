import tripindex { Builder, NextTurns, TimeError, Turn }
import ./worlds { block_roads, six_trips }

test "timed trips count like any others" {
  index = six_trips()
  expect index.follow([0, 1]).count() == 4 and index.follow([1]).count() == 6
  expect index.follow([0, 1]).next_turns()
    == NextTurns { turns: [Turn { segment: 2, count: 2 }, Turn { segment: 3, count: 1 }], ended: 1 }
  expect index.divide([0, 1, 3], 1).map(piece => Int(piece.count)) == [1]
}

test "a timed trip is refused for its first fault, and leaves nothing behind" {
  var builder = Builder(block_roads())
  expect builder.add_timed([0, 2], [5]) fails :disconnected(1)
  expect builder.add_timed([0, 2], [5, 6]) fails :disconnected(1)
  expect builder.add_timed([0, 5], [5, -1]) fails :unknown_segment(1)
  expect builder.add_timed([], [5]) fails :empty
  expect builder.add_timed([], []) fails :empty
  expect builder.add_timed([0, 1], [90_000]) fails :wrong_count(2, 1)
  expect builder.add_timed([0, 1], []) fails :wrong_count(2, 0)
  expect builder.add_timed([0, 1], [1, 2, 3]) fails :wrong_count(2, 3)
  expect builder.add_timed([0, 1, 2], [5, 86_401, 90_000]) fails :out_of_range(1)
  expect builder.add_timed(
    [0],
    [each(-1, 1 << 32, Int.min_value(), Int.max_value())],
  ) fails :out_of_range(0)
  builder.add_timed([0, 1], [0, 86_400])

  index = builder.finish()
  expect index.follow([0]).count() == 1
}

expect "{TimeError.wrong_count(2, 1)}"
  == "the number of times is 1, but the number of segments is 2"

expect "{TimeError.out_of_range(1)}" == "the time at position 1 isn't from 0 to 86400 seconds"
