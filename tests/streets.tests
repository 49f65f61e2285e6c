// All three questions, on routes that go a long way straight on.

import random
import ./plain
import ./worlds { World, commute, commuter_world }

fn expect_plain_answers(world: World, edit rng: random.Rng) {
  index = world.index()
  for _ in 0..4 {
    trip = if rng.chance(0.7) {
      copy world.trips[rng.below(world.trips.size)]
    } else {
      commute(world.roads.size, edit rng)
    }

    route = trip[rng.below(trip.size)..]
    passages = index.follow(route)
    next = passages.next_turns()
    expect passages.count() == plain.count(world.trips, route)
    expect next.turns.map(turn => (turn.segment, Int(turn.count)))
      == plain.turns(world.trips, route)
    expect next.ended == plain.ended(world.trips, route)

    min_passages = rng.between(0, plain.count(world.trips, route[..1]) + 1)
    for piece in index.divide(route, min_passages) {
      expect piece.count == plain.count(world.trips, route[piece.start..piece.end])
      expect piece.is_thin == (piece.count < min_passages)
      if piece.end < route.size {
        expect plain.count(world.trips, route[piece.start..piece.end + 1]) < min_passages
      }
    }
  }
}

test "answers are right on streets that have a table" (seed: u32) {
  var rng = random.new(seed)
  expect_plain_answers(commuter_world(edit rng, rng.between(1, 400), 1), edit rng)
}

test "answers are right on streets whose runs are too long for a table" (seed: u32) {
  var rng = random.new(seed)
  expect_plain_answers(commuter_world(edit rng, rng.between(1, 12), 20), edit rng)
}

test "answers are right across several districts and pages" {
  var rng = random.new(3)
  trips = List.filled_by(18_000, _ => commute(600, edit rng))
  expect_plain_answers(worlds.loops(600, trips), edit rng)
}

test "answers are right where trips are alike for hundreds of turns" {
  var rng = random.new(5)
  line = List.filled_by(600, _ => u32(rng.below(5)))
  trips = List.filled_by(6, at => line[10 * at..600 - 7 * at].list())
  expect_plain_answers(worlds.loops(5, trips), edit rng)
}

test "answers are right in every district when one endless loop needs the slower sort" {
  var rng = random.new(6)
  var trips = List.filled_by(18_000, _ => commute(600, edit rng))
  trips.push(List.filled(2000, 600))
  expect_plain_answers(worlds.loops(601, trips), edit rng)
}
