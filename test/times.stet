// Builds indexes of up to a million trips with times, and checks their answers and their sizes.

import random
import tripindex { Builder, Index, Road, Segment }
import ../demo/city { random_city }
import ./support/check { check }
import ./support/trips {
  Trip, crowded_road_count, crowded_trip, one_junction, random_part, ring, timed_index,
}

fn main() {
  for (width, spacing) in [(100, 1), (100, 1000), (13, 1), (13, 3)] { whole_day(width, spacing) }
  for width in [100, 13] { delivery_day(width) }
  for has_blanks in [false, true] {
    crowded_streets(has_blanks)
    rare_passage(has_blanks)
  }

  endless_loop()
  loop_with_a_stop()
}

// Leaves one time in thirty blank.
fn add_stops(edit trips: [Trip], edit rng: random.Rng) {
  for edit trip in trips {
    edit seconds = trip.seconds else continue
    for edit time in seconds {
      if rng.below(30) == 0 { time = none }
    }
  }
}

// A million city trips, of which every `spacing`th is timed.
fn whole_day(width: Int, spacing: Int) {
  var rng = random.new(8)
  (roads, trips) = city_trips(width, spacing, edit rng)
  index = timed_index(roads, trips)
  check_size(index, roads, trips)
  for at in 0..trips.size by 100 * spacing { check_own_times(index, trips[at]) }

  for _ in 0..3 {
    route = random_part(trips[rng.below(trips.size)].segments, 30, edit rng)
    check_estimate(index, trips, route, 30)
  }
}

// A million timed city trips, with one time in thirty blank.
fn delivery_day(width: Int) {
  var rng = random.new(10)
  var (roads, trips) = city_trips(width, 1, edit rng)
  add_stops(edit trips, edit rng)
  index = timed_index(roads, trips)
  check_size(index, roads, trips)

  for at in 0..trips.size by 500 { check_own_times(index, trips[at]) }

  for _ in 0..3 {
    route = random_part(trips[rng.below(trips.size)].segments, 30, edit rng)
    check_estimate(index, trips, route, 30)
  }
}

// Each part of a timed trip between its blanks, or all of it if it has none, has the trip's time.
fn check_own_times(index: Index, trip: Trip) {
  seconds = trip.seconds else panic("the trip is untimed")
  var start = 0
  for timed in seconds.split_where(time => time is none) {
    if not timed.is_empty() {
      times = index.follow(trip.segments[start..start + timed.size]).times()
      check(times.has(sum_of(timed) else panic("a blank")), "a trip's own time")
    }

    start += timed.size + 1
  }
}

fn city_trips(width: Int, spacing: Int, edit rng: random.Rng) -> (List<Road>, List<Trip>) {
  town = random_city(width, edit rng)
  trips = List.filled_by(1_000_000, at => {
    segments = town.random_trip(edit rng)
    if at % spacing != 0 { return Trip { segments, seconds: none } }
    Trip { segments, seconds: segments.map(_ => some(rng.below(240))) }
  })

  (town.roads, trips)
}

fn check_size(index: Index, roads: [Road], trips: [Trip]) {
  var untimed = Builder(roads.list())
  for trip in trips { untimed.add(trip.segments) }
  added = index.size_in_bytes() - untimed.finish().size_in_bytes()
  timed_size = trips.sum(trip => trip.seconds?.count(time => time is not none) else 0)
  check(timed_size <= added <= 3 * timed_size, "at most three bytes for a timed segment")
}

// So many cars share each street that the table needs its wide form, and a loop brings on the
// slower sort. Most times take more than a byte.
fn crowded_streets(has_blanks: Bool) {
  var rng = random.new(9)
  var trips = List.filled_by(200_000, _ => {
    segments = crowded_trip(edit rng)
    if not rng.chance(0.7) { return Trip { segments, seconds: none } }
    Trip { segments, seconds: segments.map(_ => some(rng.below(1000))) }
  })

  if has_blanks { add_stops(edit trips, edit rng) }
  for has_loop in [false, true] {
    if has_loop {
      trips.push(Trip {
        segments: List.filled(5000, crowded_road_count),
        seconds: List.filled(5000, some(1)),
      })
    }

    rng.shuffle(edit trips)
    index = timed_index(one_junction(crowded_road_count + 1), trips)
    for size in [1, 4, 7] { check_every_route(index, trips, size) }
    for _ in 0..20 {
      route = random_part(trips[rng.below(trips.size)].segments, 15, edit rng)
      check_estimate(index, trips, route, 1 << rng.below(18))
    }
  }
}

// One car drives further along a street than millions of others. Reading all of those for each of
// these questions would take many minutes.
fn rare_passage(has_blanks: Bool) {
  var builder = Builder(List.filled_by(3, at => Road { from: at, to: at + 1 }))
  for at in 0..4_000_000 {
    if has_blanks and at % 15 == 0 {
      builder.add_partly_timed([0, 1], [1, none])
    } else {
      builder.add_timed([0, 1], [1, 2])
    }
  }

  builder.add_timed([0, 1, 2], [3, 4, 5])
  index = builder.finish()
  for _ in 0..300_000 {
    check(index.estimate([0, 1, 2], 1, 50).total == 12, "a rare passage")
  }
}

// A long route has many passages, which mustn't be added up a segment at a time.
fn endless_loop() {
  laps = 1_000_000
  lap: List<Segment> = [0, 1, 2]
  lap_seconds: List<Int?> = [1, 300, 86_400]
  trip = Trip { segments: lap.repeat(laps), seconds: lap_seconds.repeat(laps) }
  index = timed_index(ring(3), [trip])
  half = laps / 2
  check(
    index.follow(lap.repeat(half)).times() == List.filled(half + 1, half * 86_701),
    "passages that overlap",
  )

  estimate = index.estimate(lap.repeat(2 * laps + 1), 1, 100)
  check(estimate.pieces.size == 3, "a route longer than any trip")
  check(estimate.total == (2 * laps + 1) * 86_701, "that route's total")
}

// Nor must they be searched for a blank a segment at a time.
fn loop_with_a_stop() {
  laps = 1_000_000
  lap: List<Segment> = [0, 1, 2]
  lap_seconds: List<Int?> = [1, 300, 86_400]
  var seconds = lap_seconds.repeat(laps)
  seconds[3 * 400_000 + 1] = none
  trip = Trip { segments: lap.repeat(laps), seconds }
  index = timed_index(ring(3), [trip])

  // There are 400,000 whole laps before the stop, and 599,999 after it.
  check(
    index.follow(lap.repeat(300_000)).times() == List.filled(100_001 + 300_000, 300_000 * 86_701),
    "passages on either side of a stop",
  )

  estimate = index.estimate(trip.segments, 1, 100)
  check(
    estimate.pieces.map(piece => Int(piece.end)) == [3 * 599_999, 3 * laps],
    "pieces that avoid a stop",
  )
  check(estimate.total == laps * 86_701, "those pieces' total")
}

fn check_estimate(index: Index, trips: [Trip], route: [Segment], min_passages: Int) {
  for piece in index.estimate(route, min_passages, 100).pieces {
    times = read_every_trip(trips, route[piece.start..piece.end])
    check(index.follow(route[piece.start..piece.end]).times() == times, "a piece's times")
    check(piece.count == times.size and piece.time == times.max(), "a piece's count and time")
    check(piece.is_thin == (times.size < min_passages), "a piece's flag")
    if piece.end < route.size {
      longer = read_every_trip(trips, route[piece.start..piece.end + 1])
      check(longer.size < min_passages, "a piece is as long as it can be")
    }
  }
}

// Checks the times of every route of this size that a trip with times drove.
fn check_every_route(index: Index, trips: [Trip], size: Size) {
  var all = Map<List<Segment>, List<Int>>()
  for trip in trips {
    seconds = trip.seconds else continue
    for at in 0..seconds.size - size + 1 {
      edit times = all.get_or_insert(trip.segments[at..at + size], [])
      if sum_of(seconds[at..at + size]) is some(time) { times.push(time) }
    }
  }

  for route, times in all {
    passages = index.follow(route)
    check(passages.timed_count() == times.size and passages.times() == times.sorted(), "the times")
  }
}

fn read_every_trip(trips: [Trip], route: [Segment]) -> List<Int> {
  var times = List<Int>()
  for trip in trips {
    seconds = trip.seconds else continue
    for at in 0..seconds.size {
      if trip.segments[at] == route[0] and trip.segments[at..].starts_with(route) {
        times.push(sum_of(seconds[at..at + route.size]) else continue)
      }
    }
  }

  times.sorted()
}

// There's no sum if one of the times is blank.
fn sum_of(seconds: [Int?]) -> Int? {
  var sum = 0
  for time in seconds { sum += try time }
  sum
}
