// Builds indexes of millions of segments, including the shapes that would be slowest, and checks
// their answers.

import random
import tripindex { Builder, Index, Road, Segment }
import ../demo/city { City, Junction }

fn main() {
  busy_city()
  endless_loop()
  enormous_junction()
}

fn check(holds: Bool, what: Str) {
  if not holds { panic("wrong: {what}") }
}

fn index_of(roads: [Road], trips: [List<Segment>]) -> Index {
  var builder = Builder(roads.list())
  for trip in trips { builder.add(trip) }
  builder.finish()
}

fn busy_city() {
  var rng = random.new(7)
  town = City(40, List.filled_by(10, _ => Junction { x: rng.below(40), y: rng.below(40) }))
  trips = List.filled_by(100_000, _ => town.random_trip(edit rng))
  index = index_of(town.roads, trips)
  check(index.size_in_bytes() < trips.sum(trip => trip.size) / 2, "under 4 bits a segment")
  for trip in trips {
    check(index.divide(trip, 1).size == 1, "a trip is one piece")
  }

  for _ in 0..100 {
    trip = trips[rng.below(trips.size)]
    route = trip[rng.below(trip.size)..].first_items(rng.between(1, 20))
    (turns, ended) = read_every_trip(trips, route)
    passages = index.follow(route)
    next = passages.next_turns()
    check(passages.count() == turns.values().sum() + ended, "the count")
    check(next.ended == ended, "the trips that ended")
    check(Map.of(next.turns, turn => (turn.segment, Int(turn.count))) == turns, "the turns")
  }
}

// Returns how often each segment came after the route, and how often a trip ended with it.
fn read_every_trip(trips: [List<Segment>], route: [Segment]) -> (Map<Segment, Int>, Int) {
  var turns = Map<Segment, Int>(), ended = 0
  for trip in trips {
    for at, segment in trip {
      if segment != route[0] or not trip[at..].starts_with(route) { continue }
      if trip.get(at + route.size) is some(next) { turns.increment(next) } else { ended += 1 }
    }
  }

  (turns, ended)
}

// Histories that agree for millions of segments would make a comparison sort quadratic.
fn endless_loop() {
  laps = 1_000_000
  lap: List<Segment> = [0, 1, 2]
  roads = List.filled_by(3, at => Road { from: at, to: (at + 1) % 3 })
  index = index_of(roads, [lap.repeat(laps)])
  check(index.follow(lap.repeat(1000)).count() == laps - 999, "passages that overlap")
  check(index.divide(lap.repeat(2 * laps + 1), 1).size == 3, "a route longer than any trip")
  check(index.size_in_bytes() < 300, "a loop's size")
}

fn enormous_junction() {
  exits = 100_000
  roads = List.filled(exits + 1, Road { from: 0, to: 0 })
  index =
    index_of(roads, List.filled_by(10 * exits, at => [u32(1 + at / 10), 0, u32(1 + at % exits)]))
  check(index.follow([0]).next_turns().turns.size == exits, "every exit")
  check(index.follow([0, u32(exits)]).count() == 10, "the last exit")
  check(index.follow([u32(exits), 0, u32(exits)]).count() == 1, "the last way through")
}
