import tripindex { Builder, Estimate, Index, NextTurns, Piece, TimedPiece, Turn }
import ./worlds { block_roads }

fn four_trips() -> Index {
  var builder = Builder(block_roads())
  builder.add_partly_timed([0, 1, 2, 4], [none, 20, 30, 40])
  builder.add_partly_timed([0, 1, 2, 4], [10, 25, 35, none])
  builder.add_timed([1, 2], [5, 40])
  builder.add([0, 1, 3])
  builder.finish()
}

test "the times before and after a blank are used like any others" {
  index = four_trips()
  passages = index.follow([1, 2])
  expect passages.count() == 3 and passages.timed_count() == 3
  expect passages.times() == [45, 50, 60] and passages.time_at(50) == 50
  expect index.follow([2]).times() == [30, 35, 40]
}

test "trips with blanks count like any others" {
  index = four_trips()
  expect index.follow([0, 1]).count() == 3
  expect index.follow([0, 1]).next_turns()
    == NextTurns { turns: [Turn { segment: 2, count: 2 }, Turn { segment: 3, count: 1 }], ended: 0 }

  lap = index.follow([0, 1, 2, 4])
  expect lap.count() == 2 and lap.next_turns() == NextTurns { turns: [], ended: 2 }
  expect index.divide([0, 1, 2, 4], 2) == [Piece { start: 0, end: 4, count: 2, is_thin: false }]
}

test "estimates use the times of trips with blanks" {
  index = four_trips()
  whole = TimedPiece { start: 0, end: 2, count: 3, is_thin: false, time: 60 }
  expect index.estimate([1, 2], 3, 100) == Estimate { pieces: [whole], total: 60 }

  first = TimedPiece { start: 0, end: 1, count: 3, is_thin: true, time: 20 }
  second = TimedPiece { start: 1, end: 2, count: 3, is_thin: true, time: 35 }
  expect index.estimate([1, 2], 4, 50) == Estimate { pieces: [first, second], total: 55 }
}

test "a passage that includes a blank has no time, and doesn't hold a piece together" {
  index = four_trips()
  expect index.follow([0, 1]).timed_count() == 1 and index.follow([0, 1]).times() == [35]

  lap = index.follow([0, 1, 2, 4])
  expect lap.timed_count() == 0 and lap.times() == [] and lap.time_at(50) is none

  first = TimedPiece { start: 0, end: 3, count: 1, is_thin: false, time: 70 }
  second = TimedPiece { start: 3, end: 4, count: 1, is_thin: false, time: 40 }
  expect index.estimate([0, 1, 2, 4], 1, 50) == Estimate { pieces: [first, second], total: 110 }
}

test "a blank on a loop only costs the passages that include it" {
  var builder = Builder(block_roads())
  builder.add_partly_timed([0, 1, 2, 4, 0, 1], [1, 2, none, 4, 5, 6])
  index = builder.finish()
  expect index.follow([0, 1]).times() == [3, 11] and index.follow([4, 0, 1]).times() == [15]
  expect index.follow([1, 2, 4]).times() == []
  expect index.estimate([1, 2, 4], 1, 50).total is none
}

test "a trip with blanks is refused for its first fault, counting the blanks" {
  var builder = Builder(block_roads())
  expect builder.add_partly_timed([0, 2], [none, 5]) fails :disconnected(1)
  expect builder.add_partly_timed([0, 1, 2], [none, 5]) fails :wrong_count(3, 2)
  expect builder.add_partly_timed([0, 1, 2], [none, 5, 86_401]) fails :out_of_range(2)
  expect builder.add_partly_timed([0, 1], [none, -1]) fails :out_of_range(1)
  expect builder.finish().follow([0]).count() == 0
}

test "a trip with only blanks is refused like any other" {
  var builder = Builder(block_roads())
  expect builder.add_partly_timed([], []) fails :empty
  expect builder.add_partly_timed([0, 2], [none, none]) fails :disconnected(1)
  expect builder.add_partly_timed([0, 5], [none]) fails :unknown_segment(1)
  expect builder.add_partly_timed([0, 1], []) fails :wrong_count(2, 0)
  expect builder.add_partly_timed([0, 1], [none, none, none]) fails :wrong_count(2, 3)
  expect builder.finish().follow([0]).count() == 0
}

test "every time may be blank, and a time of zero isn't a blank" {
  var builder = Builder(block_roads())
  builder.add_partly_timed([4, 0], [none, none])
  builder.add_partly_timed([0, 1, 3], [none, 0, 86_400])
  index = builder.finish()
  expect index.follow([0]).count() == 2 and index.follow([0]).timed_count() == 0
  expect index.follow([0]).next_turns()
    == NextTurns { turns: [Turn { segment: 1, count: 1 }], ended: 1 }
  expect index.follow([1]).times() == [0] and index.follow([1, 3]).times() == [86_400]
}

test "a trip with only blanks takes the memory of an untimed one, and with none a timed one's" {
  var partly = Builder(block_roads()), usual = Builder(block_roads())
  partly.add_partly_timed([4, 0], [none, none])
  usual.add([4, 0])
  partly.add_partly_timed([0, 1], [0, 7])
  usual.add_timed([0, 1], [0, 7])
  expect partly.finish().size_in_bytes() == usual.finish().size_in_bytes()
}

test "a piece holds together with exactly the minimum, however many passages have a blank" {
  var builder = Builder(block_roads())
  for at in 0..3000 {
    builder.add_partly_timed([0, 1], [at, if at % 3 == 0 { 1 } else { none }])
  }

  index = builder.finish()
  expect index.follow([0]).timed_count() == 3000 and index.follow([0, 1]).timed_count() == 1000
  expect index.estimate([0, 1], each(1, 86, 1000), 0).pieces
    == [TimedPiece { start: 0, end: 2, count: 1000, is_thin: false, time: 1 }]
  expect index.estimate([0, 1], 1001, 0).pieces == [
    TimedPiece { start: 0, end: 1, count: 3000, is_thin: false, time: 0 },
    TimedPiece { start: 1, end: 2, count: 1000, is_thin: true, time: 1 },
  ]
}

test "a segment that's always blank leaves a journey with no total" {
  var builder = Builder(block_roads())
  for _ in 0..5 { builder.add_partly_timed([0, 1, 2], [10, none, 30]) }
  index = builder.finish()
  expect index.follow([0, 1, 2]).count() == 5 and index.follow([0, 1, 2]).timed_count() == 0

  estimate = index.estimate([0, 1, 2], 2, 50)
  expect estimate.total is none
  expect estimate.pieces == [
    TimedPiece { start: 0, end: 1, count: 5, is_thin: false, time: 10 },
    TimedPiece { start: 1, end: 2, count: 0, is_thin: true, time: none },
    TimedPiece { start: 2, end: 3, count: 5, is_thin: false, time: 30 },
  ]
}

test "a minimum of 0 may give no total where a minimum of 1 gives one" {
  var builder = Builder(block_roads())
  builder.add_partly_timed([0, 1, 2], [10, none, 30])
  builder.add_partly_timed([0, 1, 2], [none, 20, 30])
  index = builder.finish()

  first = TimedPiece { start: 0, end: 1, count: 1, is_thin: false, time: 10 }
  second = TimedPiece { start: 1, end: 3, count: 1, is_thin: false, time: 50 }
  expect index.estimate([0, 1, 2], 1, 50) == Estimate { pieces: [first, second], total: 60 }

  whole = TimedPiece { start: 0, end: 3, count: 0, is_thin: false, time: none }
  expect index.estimate([0, 1, 2], 0, 50) == Estimate { pieces: [whole], total: none }
}
