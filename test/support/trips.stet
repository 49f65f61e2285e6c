// Roads and trips that the scripts and the tests share, and the indexes of those.

import random
import tripindex { Builder, Index, Road, Segment }

pub fn index_of(roads: [Road], trips: [List<Segment>]) -> Index {
  var builder = Builder(roads.list())
  for trip in trips { builder.add(trip) }
  builder.finish()
}

// An untimed trip has no `seconds`, and a blank is a none among them.
pub data Trip { segments: List<Segment>, seconds: List<Int?>? }

pub fn timed_index(roads: [Road], trips: [Trip]) -> Index {
  var builder = Builder(roads.list())
  for trip in trips {
    match trip.seconds {
      none => builder.add(trip.segments)
      some(seconds) if seconds.has(none) => builder.add_partly_timed(trip.segments, seconds)
      some(seconds) => builder.add_timed(trip.segments, seconds.filter_map(time => time))
    }
  }

  builder.finish()
}

// Leaves one time in thirty blank.
pub fn add_stops(edit trips: [Trip], edit rng: random.Rng) {
  for edit trip in trips {
    edit seconds = trip.seconds else continue
    for edit time in seconds {
      if rng.below(30) == 0 { time = none }
    }
  }
}

// Each road leads to the next, and the last to road 0.
pub fn ring(road_count: Size) -> List<Road> {
  List.filled_by(road_count, at => Road { from: at, to: (at + 1) % road_count })
}

// Roads that all start and end at one junction, so that any list of them can be driven.
pub fn one_junction(road_count: Size) -> List<Road> {
  List.filled(road_count, Road { from: 0, to: 0 })
}

pub const crowded_road_count = 12

// A trip on a few roads of one junction, which mostly drives on to the next of them.
pub fn crowded_trip(edit rng: random.Rng) -> List<Segment> {
  var at = rng.below(crowded_road_count)
  List.filled_by(rng.between(1, 15), _ => {
    at = (at + if rng.chance(0.2) { rng.below(4) } else { 1 }) % crowded_road_count
    u32(at)
  })
}

pub fn part_of_a_trip(
  trips: [List<Segment>],
  max_size: Int,
  edit rng: random.Rng,
) -> List<Segment> {
  random_part(trips[rng.below(trips.size)], max_size, edit rng)
}

pub fn random_part(trip: [Segment], max_size: Int, edit rng: random.Rng) -> List<Segment> {
  trip[rng.below(trip.size)..].first_items(rng.between(1, max_size)).list()
}
