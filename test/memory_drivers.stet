// Checks the memory that times take for the simulated drivers, and for trips of ten short legs.

import random
import tripindex { Segment }
import ../demo/city { City, Junction, random_city }
import ./support/memory { Day, heading, trip_count }

fn main() {
  ten_legs().check(3.0, 3.0)
  for width in [8, 9] { drivers(width).check(3.0, 3.0) }
  drivers(13).check(2.63, 2.82)

  whole = drivers(100)
  whole.check(1.69, 1.88)
  beginnings = whole.trips.map(trip => trip.first_items(5).list())
  Day { name: "five segments", town: whole.town, trips: beginnings }.check(3.0, 3.0)
}

// The trips of bench/times.stet.
fn drivers(width: Int) -> Day {
  var rng = random.new(1)
  town = random_city(width, edit rng)
  trips = List.filled_by(trip_count, _ => town.random_trip(edit rng))
  Day { name: "drivers at width {width}", town, trips }
}

fn ten_legs() -> Day {
  var rng = random.new(1)
  town = random_city(100, edit rng)
  trips = List.filled_by(trip_count, _ => {
    drive(town, List.filled_by(10, _ => rng.between(1, 4)), edit rng)
  })

  Day { name: "ten legs", town, trips }
}

// Drives legs of so many blocks, alternately across and up or down and never doubling back, from
// anywhere that keeps them in the city.
fn drive(town: City, blocks: [Int], edit rng: random.Rng) -> List<Segment> {
  var headings = [heading(true, rng.chance(0.5)), heading(false, rng.chance(0.5))]
  if rng.chance(0.5) { headings.reverse() }
  legs = List.filled_by(blocks.size, at => (headings[at % 2], blocks[at]))
  dx = legs.sum(((leg, size)) => leg.dx * size)
  dy = legs.sum(((leg, size)) => leg.dy * size)
  start = Junction {
    x: max(0, -dx) + rng.below(town.width - dx.abs()),
    y: max(0, -dy) + rng.below(town.width - dy.abs()),
  }

  town.route(start, legs)
}
