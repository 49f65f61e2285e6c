// Networks and trips for the tests.

import random
import tripindex { Builder, Index, Road, Segment }
import ../test/support/trips { Trip, index_of, one_junction }

pub data World { roads: List<Road>, trips: List<List<Segment>> }

pub fn World.index(self) -> Index { index_of(@roads, @trips) }

pub fn loops(road_count: Size, take trips: List<List<Segment>>) -> World {
  World { roads: one_junction(road_count), trips }
}

// A few junctions, so that loops, dead ends, parallel roads and repeated trips are all common.
pub fn random_world(edit rng: random.Rng) -> World {
  junctions = rng.between(1, 5)
  roads = List.filled_by(rng.between(1, 10), _ => {
    Road { from: rng.below(junctions), to: rng.below(junctions) }
  })

  var world = World { roads, trips: [] }
  for _ in 0..rng.below(if rng.chance(0.2) { 120 } else { 12 }) {
    trip = world.random_route(edit rng)
    world.trips.push(trip)
  }

  world
}

// Often starts as a part of some trip, since few long walks would otherwise have been driven.
pub fn World.random_route(self, edit rng: random.Rng) -> List<Segment> {
  var route: List<Segment> = [u32(rng.below(@roads.size))]
  if rng.chance(0.6) and rng.choice(@trips) is some(trip) {
    start = if rng.chance(0.5) { 0 } else { rng.below(trip.size) }
    route = trip[start..rng.between(start + 1, trip.size)].list()
  }

  for _ in 0..rng.below(if rng.chance(0.5) { 2 } else { 12 }) {
    next = rng.choice(@exits(route[route.size - 1])) else break
    route.push(next)
  }

  route
}

pub fn World.exits(self, segment: Segment) -> List<Segment> {
  List.filled_by(@roads.size, at => u32(at)).filter(next => @roads[next].from == @roads[segment].to)
}

// Trips that mostly drive on to the next road, so that streets are long. Each is repeated alike.
pub fn commuter_world(edit rng: random.Rng, trip_count: Size, repeats: Size) -> World {
  road_count = rng.between(2, if rng.chance(0.3) { 400 } else { 30 })
  trips = List.filled_by(trip_count, _ => commute(road_count, edit rng))
  loops(road_count, trips.repeat(repeats))
}

pub fn commute(road_count: Int, edit rng: random.Rng) -> List<Segment> {
  var at = rng.below(road_count)
  List.filled_by(rng.between(1, 30), _ => {
    at = (at + if rng.chance(0.15) { rng.below(4) } else { 1 }) % road_count
    u32(at)
  })
}

// A block of four roads, 0 1 2 4, with a dead end, 3, after the second.
pub fn block_roads() -> List<Road> {
  [(10, 11), (11, 12), (12, 13), (12, 14), (13, 10)].map(((from, to)) => Road { from, to })
}

// Gives times to none of the trips, a few, about half or all. If `has_blanks`, some share of those
// times are left blank.
pub fn World.timed_trips(self, has_blanks: Bool, edit rng: random.Rng) -> List<Trip> {
  blank_share = if has_blanks { [0.03, 0.1, 0.3, 0.9][rng.below(4)] } else { 0.0 }
  share = [0.0, 0.05, 0.5, 0.5, 1.0, 1.0][rng.below(6)]
  longest = [2, 239, 300, 86_400][rng.below(4)]
  @trips.map(segments => {
    if not rng.chance(share) { return Trip { segments, seconds: none } }
    seconds =
      segments.map(_ => if rng.chance(blank_share) { none } else { rng.between(0, longest) })
    Trip { segments, seconds }
  })
}

// Four timed trips and two untimed ones on those roads.
pub fn six_trips() -> Index {
  var builder = Builder(block_roads())
  builder.add_timed([0, 1, 2], [10, 20, 30])
  builder.add([0, 1, 3])
  builder.add_timed([0, 1, 2], [30, 5, 40])
  builder.add_timed([0, 1], [12, 50])
  builder.add([1, 3])
  builder.add_timed([1, 3], [8, 100])
  builder.finish()
}
