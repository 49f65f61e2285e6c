// Small worked examples that each take an index from its trips to its answers.

import tripindex { Builder, Estimate, Road, Segment, TimedPiece, Turn }
import ./worlds { block_roads }

// Road 5 runs beside road 1.
fn six_roads() -> List<Road> { block_roads() + [Road { from: 11, to: 12 }] }

fn piece(start: Size, end: Size, count: Size, time: Int) -> TimedPiece {
  TimedPiece { start, end, count, is_thin: false, time }
}

test "times of about 255 seconds aren't taken for the blank beside them" {
  var builder = Builder(six_roads())
  builder.add_partly_timed([0, 1, 2, 4], [253, 254, 255, none])
  index = builder.finish()
  expect index.follow([2]).times() == [255] and index.follow([1, 2]).times() == [509]
  expect index.follow([0, 1, 2]).times() == [762]
  expect index.follow([2, 4]).count() == 1 and index.follow([2, 4]).timed_count() == 0
}

test "roads between the same junctions have their own counts and times" {
  var builder = Builder(six_roads())
  builder.add_timed([0, 1, 2], [10, 20, 30])
  builder.add_timed([0, 5, 2], [10, 90, 30])
  builder.add([0, 5, 3])
  index = builder.finish()
  expect index.follow([0]).next_turns().turns
    == [Turn { segment: 5, count: 2 }, Turn { segment: 1, count: 1 }]
  expect index.follow([0, 1, 2]).times() == [60] and index.follow([0, 5, 2]).times() == [130]
  expect index.follow([1, 3]).count() == 0
}

test "two laps are estimated from trips that drove no more than one" {
  var builder = Builder(six_roads())
  builder.add_timed([0, 1, 2, 4], [1, 2, 3, 4])
  builder.add_timed([4, 0, 1], [10, 20, 30])
  index = builder.finish()
  route: List<Segment> = [0, 1, 2, 4, 0, 1, 2, 4]
  expect index.estimate(route, 1, 100)
    == Estimate { pieces: [piece(0, 4, 1, 10), piece(4, 8, 1, 10)], total: 20 }

  pieces: List<TimedPiece> = [
    piece(0, 2, 2, 3),
    TimedPiece { ..piece(2, 3, 1, 3), is_thin: true },
    piece(3, 4, 2, 4),
    piece(4, 6, 2, 3),
    TimedPiece { ..piece(6, 7, 1, 3), is_thin: true },
    piece(7, 8, 2, 4),
  ]

  expect index.estimate(route, 2, 0) == Estimate { pieces, total: 20 }
}

test "a builder can go on after a copy of it was finished" {
  var builder = Builder(six_roads())
  builder.add_timed([0, 1], [10, 20])
  first = (copy builder).finish()
  builder.add_partly_timed([0, 1], [5, none])
  second = builder.finish()
  expect first.follow([0, 1]).count() == 1 and first.follow([0]).times() == [10]
  expect second.follow([0, 1]).count() == 2 and second.follow([0, 1]).times() == [30]
  expect second.follow([0]).times() == [5, 10]
}

test "an estimate of a long line bridges one trip's blank with another trip" {
  line = List.filled_by(300, at => Segment(at))
  var builder = Builder(List.filled_by(300, at => Road { from: at, to: at + 1 }))
  builder.add_partly_timed(line, List.filled_by(300, at => if at == 200 { none } else { at }))
  builder.add_timed([199, 200, 201], [7, 8, 9])
  index = builder.finish()
  expect index.divide(line, 1).size == 1
  expect index.estimate(line, 1, 50) == Estimate {
    pieces: [piece(0, 200, 1, 19_900), piece(200, 202, 1, 17), piece(202, 300, 1, 24_549)],
    total: 44_466,
  }
}
