import random
import tripindex { BadPercentile, Builder, Estimate, TimedPiece }
import ../test/support/trips { timed_index }
import ./plain
import ./worlds { World, block_roads, commuter_world, loops, random_world, six_trips }

fn piece(start: Size, end: Size, count: Size, time: Int?) -> TimedPiece {
  TimedPiece { start, end, count, is_thin: false, time }
}

fn thin(at: Size, count: Size, time: Int?) -> TimedPiece {
  TimedPiece { start: at, end: at + 1, count, is_thin: true, time }
}

test "a route with enough timed passages is one piece" {
  index = six_trips()
  expect index.estimate([0, 1, 2], 2, 50) == Estimate { pieces: [piece(0, 3, 2, 60)], total: 60 }
  expect index.estimate([0, 1, 2], 2, 90) == Estimate { pieces: [piece(0, 3, 2, 75)], total: 75 }
}

test "a thin piece has a time if it has any timed passage" {
  expect six_trips().estimate([0, 1, 2], 3, 50)
    == Estimate { pieces: [piece(0, 2, 3, 35), thin(2, 2, 30)], total: 65 }
}

test "untimed passages don't hold a piece together" {
  index = six_trips()
  expect index.divide([0, 1, 3], 1).size == 1
  expect index.estimate([0, 1, 3], 1, 50)
    == Estimate { pieces: [piece(0, 2, 3, 35), piece(2, 3, 1, 100)], total: 135 }
}

test "the minimum may be any number" {
  index = six_trips()
  expect index.estimate([0, 1, 3], each(0, -1, Int.min_value()), 50)
    == Estimate { pieces: [piece(0, 3, 0, none)], total: none }
  expect index.estimate([0, 1], Int.max_value(), 0)
    == Estimate { pieces: [thin(0, 3, 10), thin(1, 4, 5)], total: 15 }
}

test "a piece with no time leaves no total, but the pieces are still given" {
  expect six_trips().estimate([1, 2, 4], 2, 50)
    == Estimate { pieces: [piece(0, 2, 2, 45), thin(2, 0, none)], total: none }
  expect loops(2, [[0, 1]]).index().estimate([0, 1], 1, 50)
    == Estimate { pieces: [thin(0, 0, none), thin(1, 0, none)], total: none }
}

test "a time of zero isn't a missing one" {
  var builder = Builder(block_roads())
  builder.add_timed([0, 1], [0, 86_400])
  expect builder.finish().estimate([0], 1, 50) == Estimate { pieces: [piece(0, 1, 1, 0)], total: 0 }
}

test "a faulty route is reported before a bad percentile" {
  index = six_trips()
  expect index.estimate([0, 2], 2, 101) fails :disconnected(1)
  expect index.estimate([], 2, 101) fails :empty
  expect index.estimate([0, 5], 0, 50) fails :unknown_segment(1)
  expect index.estimate([4], 2, each(-1, 101)) fails BadPercentile { .. }
}

fn expect_plain_estimates(world: World, edit rng: random.Rng) {
  trips = world.timed_trips(each(false, true), edit rng)
  index = timed_index(world.roads, trips)
  timed = plain.timed_parts(trips)
  only_timed = World { ..world, trips: timed }.index()
  for _ in 0..3 {
    route = world.random_route(edit rng)
    (min_passages, percentile) = (rng.between(0, 2 + timed.size / 4), rng.between(0, 100))
    estimate = index.estimate(route, min_passages, percentile)

    // Those are the pieces that an index of just the trips' timed parts would give.
    expected = only_timed.divide(route, min_passages).map(part => {
      times = plain.times(trips, route[part.start..part.end])
      time = plain.time_at(times, percentile)
      TimedPiece {
        start: part.start,
        end: part.end,
        count: times.size,
        is_thin: part.is_thin,
        time,
      }
    })

    times = expected.filter_map(part => part.time)
    expect estimate.pieces == expected
    expect estimate.total == if times.size == expected.size { times.sum() } else { none }
    expect estimate.pieces.size == plain.fewest_pieces(timed, route, min_passages)
  }
}

test "estimates agree with reading every trip" (seed: u32) {
  var rng = random.new(seed)
  expect_plain_estimates(random_world(edit rng), edit rng)
}

test "estimates are right where pieces are long" (seed: u32) {
  var rng = random.new(seed)
  expect_plain_estimates(commuter_world(edit rng, rng.between(1, 30), 3), edit rng)
}
