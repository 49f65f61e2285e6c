// A million city trips with times, and the check of their index.

import random
import tripindex { Builder, Index, Road }
import ../../demo/city { random_city }
import ./check { check }
import ./plain_times { check_estimate, check_own_times }
import ./trips { Trip, random_part, timed_index }

// Every `spacing`th trip is timed.
pub fn city_trips(width: Int, spacing: Int, edit rng: random.Rng) -> (List<Road>, List<Trip>) {
  town = random_city(width, edit rng)
  trips = List.filled_by(1_000_000, at => {
    segments = town.random_trip(edit rng)
    if at % spacing != 0 { return Trip { segments, seconds: none } }
    Trip { segments, seconds: segments.map(_ => some(rng.below(240))) }
  })

  (town.roads, trips)
}

// Checks the index's size, the times of every `step`th trip, and a few estimates.
pub fn check_city(roads: [Road], trips: [Trip], step: Int, edit rng: random.Rng) {
  index = timed_index(roads, trips)
  check_size(index, roads, trips)
  for at in 0..trips.size by step { check_own_times(index, trips[at]) }
  for _ in 0..3 {
    route = random_part(trips[rng.below(trips.size)].segments, 30, edit rng)
    check_estimate(index, trips, route, 30)
  }
}

fn check_size(index: Index, roads: [Road], trips: [Trip]) {
  var untimed = Builder(roads.list())
  for trip in trips { untimed.add(trip.segments) }
  added = index.size_in_bytes() - untimed.finish().size_in_bytes()
  timed_size = trips.sum(trip => trip.seconds?.count(time => time is not none) else 0)
  check(timed_size <= added <= 3 * timed_size, "at most three bytes for a timed segment")
}
