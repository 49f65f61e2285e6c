// Checks the memory that times add to an index of a million city trips.

import random
import tripindex { Builder, Segment }
import ../demo/city { City, Heading, Junction }

const trip_count = 1_000_000

// Trips whose segments each take under four minutes.
data Day { name: Text, town: City, trips: List<List<Segment>> }

fn main() -> u8 {
  whole = drivers(100)
  beginnings = whole.trips.map(trip => trip.first_items(5).list())
  results = [
    ten_legs().fits(3.0, 3.0),
    drivers(8).fits(3.0, 3.0),
    drivers(9).fits(3.0, 3.0),
    Day { name: "five segments", town: whole.town, trips: beginnings }.fits(3.0, 3.0),
    whole.fits(1.69, 1.88),
    drivers(13).fits(2.63, 2.82),
  ]

  if results.has(false) { 1 } else { 0 }
}

fn random_city(width: Int, edit rng: random.Rng) -> City {
  City(width, List.filled_by(40, _ => Junction { x: rng.below(width), y: rng.below(width) }))
}

// The trips of bench/times.stet.
fn drivers(width: Int) -> Day {
  var rng = random.new(1)
  town = random_city(width, edit rng)
  trips = List.filled_by(trip_count, _ => town.random_trip(edit rng))
  Day { name: "drivers at width {width}", town, trips }
}

fn ten_legs() -> Day {
  var rng = random.new(1)
  town = random_city(100, edit rng)
  trips = List.filled_by(trip_count, _ => {
    drive(town, List.filled_by(10, _ => rng.between(1, 4)), edit rng)
  })

  Day { name: "ten legs", town, trips }
}

// Drives legs of so many blocks, alternately across and up or down and never doubling back, from
// anywhere that keeps them in the city.
fn drive(town: City, blocks: [Int], edit rng: random.Rng) -> List<Segment> {
  var headings: [Heading; 2] = [
    if rng.chance(0.5) { :east } else { :west },
    if rng.chance(0.5) { :north } else { :south },
  ]

  if rng.chance(0.5) { headings.reverse() }
  legs = List.filled_by(blocks.size, at => (headings[at % 2], blocks[at]))
  dx = legs.sum(((heading, size)) => heading.dx * size)
  dy = legs.sum(((heading, size)) => heading.dy * size)
  start = Junction {
    x: max(0, -dx) + rng.below(town.width - dx.abs()),
    y: max(0, -dy) + rng.below(town.width - dy.abs()),
  }

  town.route(start, legs)
}

// Prints what times add for each segment, with no blanks and with one time in thirty blank, and
// returns whether those are within their limits.
fn Day.fits(self, limit: F64, limit_with_blanks: F64) -> Bool {
  var untimed = Builder(@town.roads)
  for trip in @trips { untimed.add(trip) }
  (size, segments) = (untimed.finish().size_in_bytes(), F64(@trips.sum(trip => trip.size)))
  cost = F64(@timed_size(false) - size) / segments
  cost_with_blanks = F64(@timed_size(true) - size) / segments
  fits = cost <= limit and cost_with_blanks <= limit_with_blanks
  Console.print(
    "{@name}: {cost.to_fixed(2)} bytes a segment, or {cost_with_blanks.to_fixed(2)} with blanks"
      + if fits { "" } else { ", which is TOO MUCH" }
  )

  fits
}

fn Day.timed_size(self, has_blanks: Bool) -> Int {
  var rng = random.new(2), builder = Builder(@town.roads)
  for trip in @trips {
    seconds = trip.map(_ => if has_blanks and rng.below(30) == 0 { none } else { rng.below(240) })
    builder.add_partly_timed(trip, seconds)
  }

  builder.finish().size_in_bytes()
}
