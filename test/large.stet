// Builds indexes of millions of segments, including the shapes that would be slowest, and checks
// their answers.

import random
import tripindex { Index, Segment }
import ../demo/city { random_city }
import ./support/check { check }
import ./support/trips {
  crowded_road_count, crowded_trip, index_of, one_junction, part_of_a_trip, ring,
}

fn main() {
  busy_city()
  whole_day()
  crowded_streets()
  shuffled_trips()
  endless_loop()
  enormous_junction()
  busy_hub()
}

fn busy_city() {
  var rng = random.new(7)
  town = random_city(40, edit rng, hub_count: 10)
  trips = List.filled_by(100_000, _ => town.random_trip(edit rng))
  index = index_of(town.roads, trips)
  check(index.size_in_bytes() < trips.sum(trip => trip.size) / 2, "under 4 bits a segment")
  for trip in trips {
    check(index.divide(trip, 1).size == 1, "a trip is one piece")
  }

  for size in [1, 3, 12] { check_every_route(index, trips, size) }
  for _ in 0..100 {
    check_answers(index, trips, part_of_a_trip(trips, 20, edit rng), 30)
  }
}

// The size that the index is tuned for, at which the builder changes its streets several times.
fn whole_day() {
  var rng = random.new(8)
  town = random_city(100, edit rng)
  trips = List.filled_by(1_000_000, _ => town.random_trip(edit rng))
  index = index_of(town.roads, trips)
  for trip in trips { check(index.follow(trip).count() > 0, "a trip is a passage") }

  check_every_route(index, trips, 1)
  for _ in 0..6 {
    check_answers(index, trips, part_of_a_trip(trips, 100, edit rng), 30)
  }
}

// So many cars share each street that its runs and its table need their wide forms.
fn crowded_streets() {
  var rng = random.new(9)
  trips = List.filled_by(300_000, _ => crowded_trip(edit rng))
  roads = one_junction(crowded_road_count)
  index = index_of(roads, trips)
  for size in [1, 4, 7] { check_every_route(index, trips, size) }
  sorted_index = index_of(roads, trips.sorted())
  for _ in 0..60 {
    (route, min_passages) = (part_of_a_trip(trips, 15, edit rng), 1 << rng.below(19))
    check_answers(index, trips, route, min_passages)
    check_alike(index, sorted_index, route, min_passages)
  }
}

// Every turn is about as common, so each order of the trips has other streets along the way.
fn shuffled_trips() {
  var rng = random.new(2)
  var trips =
    List.filled_by(30_000, _ => { List.filled_by(rng.between(1, 4), _ => u32(rng.below(3))) })

  roads = one_junction(3)
  index = index_of(roads, trips)
  for _ in 0..100 {
    rng.shuffle(edit trips)
    check_alike(index, index_of(roads, trips), trips[0], 1 << rng.below(15))
  }
}

// The two indexes have the same trips, which were added in different orders.
fn check_alike(index: Index, other: Index, route: [Segment], min_passages: Int) {
  (passages, others) = (index.follow(route), other.follow(route))
  check(index.size_in_bytes() == other.size_in_bytes(), "the size in another order")
  check(passages.count() == others.count(), "the count in another order")
  check(passages.next_turns() == others.next_turns(), "the turns in another order")
  check(
    index.divide(route, min_passages) == other.divide(route, min_passages),
    "the pieces in another order",
  )
}

fn check_answers(index: Index, trips: [List<Segment>], route: [Segment], min_passages: Int) {
  (turns, ended) = read_every_trip(trips, route)
  passages = index.follow(route)
  next = passages.next_turns()
  check(passages.count() == turns.values().sum() + ended, "the count")
  check(next.ended == ended, "the trips that ended")
  check(Map.of(next.turns, turn => (turn.segment, Int(turn.count))) == turns, "the turns")

  for piece in index.divide(route, min_passages) {
    (piece_turns, piece_ended) = read_every_trip(trips, route[piece.start..piece.end])
    check(piece.count == piece_turns.values().sum() + piece_ended, "a piece's count")
    if route.get(piece.end) is some(after) {
      check((piece_turns.get(after) else 0) < min_passages, "a piece is as long as it can be")
    }
  }
}

// Checks the count and the turns of every route of this size that was driven, and so every record.
fn check_every_route(index: Index, trips: [List<Segment>], size: Size) {
  longer = every_count(trips, size + 1)
  var ended = Map<List<Segment>, Int>()
  for trip in trips { ended.increment(trip.last_items(size)) }
  for route, count in every_count(trips, size) {
    passages = index.follow(route)
    next = passages.next_turns()
    check(next.ended == (ended.get(route) else 0), "the trips that ended")
    check(passages.count() == count, "the count")
    check(next.turns.sum(turn => turn.count) + next.ended == count, "the sum of the turns")
    for turn in next.turns {
      check(longer.get(route + [turn.segment]) == Int(turn.count), "a turn's count")
    }
  }
}

fn every_count(trips: [List<Segment>], size: Size) -> Map<List<Segment>, Int> {
  var counts = Map<List<Segment>, Int>()
  for trip in trips {
    for at in 0..trip.size - size + 1 { counts.increment(trip[at..at + size]) }
  }

  counts
}

// Returns how often each segment came after the route, and how often a trip ended with it.
fn read_every_trip(trips: [List<Segment>], route: [Segment]) -> (Map<Segment, Int>, Int) {
  var turns = Map<Segment, Int>(), ended = 0
  for trip in trips {
    for at, segment in trip {
      if segment != route[0] or not trip[at..].starts_with(route) { continue }
      if trip.get(at + route.size) is some(next) { turns.increment(next) } else { ended += 1 }
    }
  }

  (turns, ended)
}

// Histories that agree for millions of segments would make a comparison sort quadratic.
fn endless_loop() {
  laps = 1_000_000
  lap: List<Segment> = [0, 1, 2]
  index = index_of(ring(3), [lap.repeat(laps)])
  check(index.follow(lap.repeat(1000)).count() == laps - 999, "passages that overlap")
  check(index.divide(lap.repeat(2 * laps + 1), 1).size == 3, "a route longer than any trip")
  check(index.size_in_bytes() < 300, "a loop's size")
}

fn enormous_junction() {
  exits = 100_000
  roads = one_junction(exits + 1)
  index =
    index_of(roads, List.filled_by(10 * exits, at => [u32(1 + at / 10), 0, u32(1 + at % exits)]))
  check(index.follow([0]).next_turns().turns.size == exits, "every exit")
  check(index.follow([0, u32(exits)]).count() == 10, "the last exit")
  check(index.follow([u32(exits), 0, u32(exits)]).count() == 1, "the last way through")
}

// So many roads meet at the hub that a sort key has room for only two turns, and yet where a car
// goes depends on the roads before those.
fn busy_hub() {
  var rng = random.new(10)
  spokes = 70_000
  trips = List.filled_by(200_000, _ => {
    List.filled_by(rng.between(1, 12), at => {
      if at % 2 == 1 {
        0
      } else {
        u32(1 + rng.below(if rng.chance(0.3) { spokes } else { 3 }))
      }
    })
  })

  index = index_of(one_junction(spokes + 1), trips)

  for size in [2, 5, 8] {
    for route, count in every_count(trips, size) {
      check(index.follow(route).count() == count, "the count")
    }
  }

  // The other answers are only sampled, since `next_turns` may try all of the hub's exits.
  for _ in 0..100 {
    check_answers(index, trips, part_of_a_trip(trips, 12, edit rng), 1 << rng.below(12))
  }
}
