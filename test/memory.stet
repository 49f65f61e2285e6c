// Checks the promise that times add at most three bytes a segment to an index of a million city
// trips, if those average at least five segments, and turn no more often than the ten legs here:
// nine times in 25 segments.

import random
import tripindex { Builder, Segment }
import ../demo/city { City, Heading, Junction }

const trip_count = 1_000_000

// Trips whose segments each take under four minutes.
data Day { name: Text, town: City, trips: List<List<Segment>> }

fn main() -> u8 {
  whole = drivers(100)
  beginnings = whole.trips.map(trip => trip.first_items(5).list())
  results = [
    ten_legs().fits(3.0, 3.0),
    drivers(8).fits(3.0, 3.0),
    drivers(9).fits(3.0, 3.0),
    Day { name: "five segments", town: whole.town, trips: beginnings }.fits(3.0, 3.0),
    whole.fits(1.69, 1.88),
    drivers(13).fits(2.63, 2.82),
  ]

  var rng = random.new(3)
  shapes = edge_shapes() + List.filled_by(6, _ => random_shape(edit rng))
  drawn = shapes.map(shape => shape.day(edit rng).fits(3.0, 3.0))
  if results.has(false) or drawn.has(false) { 1 } else { 0 }
}

fn random_city(width: Int, edit rng: random.Rng) -> City {
  City(width, List.filled_by(40, _ => Junction { x: rng.below(width), y: rng.below(width) }))
}

// The trips of bench/times.stet.
fn drivers(width: Int) -> Day {
  var rng = random.new(1)
  town = random_city(width, edit rng)
  trips = List.filled_by(trip_count, _ => town.random_trip(edit rng))
  Day { name: "drivers at width {width}", town, trips }
}

fn ten_legs() -> Day {
  var rng = random.new(1)
  town = random_city(100, edit rng)
  trips = List.filled_by(trip_count, _ => {
    drive(town, List.filled_by(10, _ => rng.between(1, 4)), edit rng)
  })

  Day { name: "ten legs", town, trips }
}

// Drives legs of so many blocks, alternately across and up or down and never doubling back, from
// anywhere that keeps them in the city.
fn drive(town: City, blocks: [Int], edit rng: random.Rng) -> List<Segment> {
  var headings = [heading(true, rng.chance(0.5)), heading(false, rng.chance(0.5))]
  if rng.chance(0.5) { headings.reverse() }
  legs = List.filled_by(blocks.size, at => (headings[at % 2], blocks[at]))
  dx = legs.sum(((leg, size)) => leg.dx * size)
  dy = legs.sum(((leg, size)) => leg.dy * size)
  start = Junction {
    x: max(0, -dx) + rng.below(town.width - dx.abs()),
    y: max(0, -dy) + rng.below(town.width - dy.abs()),
  }

  town.route(start, legs)
}

// A kind of trip that the promise covers. Each trip has `size` segments, and they average `turns`
// turns for each segment. In a rush, drivers head east and south wherever they can, which makes the
// streets harder to learn.
data Shape { width: Int, size: Int, turns: F64, is_rush: Bool }
  where size >= min_size and turns <= max_turns and width >= 2 * size

const min_size = 5
const max_turns = 9.0 / 25.0

// The shortest trips that turn the most, from crowded roads to nearly empty ones.
fn edge_shapes() -> List<Shape> {
  [10, 100, 500].flat_map(width => {
    [false, true].map(is_rush => Shape { width, size: min_size, turns: max_turns, is_rush })
  })
}

fn random_shape(edit rng: random.Rng) -> Shape {
  size = min_size + rng.below(1 << rng.below(6))
  Shape {
    width: 2 * size + rng.below(1 << rng.between(3, 9)),
    size,
    turns: if rng.chance(0.5) { max_turns } else { max_turns * rng.float() },
    is_rush: rng.chance(0.5),
  }
}

fn Shape.day(self, edit rng: random.Rng) -> Day {
  town = random_city(@width, edit rng)
  Day { name: "{self}", town, trips: List.filled_by(trip_count, _ => @trip(town, edit rng)) }
}

fn Shape.trip(self, town: City, edit rng: random.Rng) -> List<Segment> {
  var blocks: List<Int> = [1]
  for _ in 1..@size {
    is_turn = rng.chance(@turns * F64(@size) / F64(@size - 1))
    if is_turn { blocks.push(1) } else { blocks[blocks.size - 1] += 1 }
  }

  start = Junction { x: rng.below(@width), y: rng.below(@width) }
  var at = start, is_across = rng.chance(0.5), legs = List<(Heading, Int)>()
  for size in blocks {
    place = if is_across { at.x } else { at.y }
    is_forward = place < size or (place + size < @width and (@is_rush or rng.chance(0.5)))
    leg = heading(is_across, is_forward)
    legs.push((leg, size))
    for _ in 0..size { at = at.moved(leg) }
    is_across = not is_across
  }

  town.route(start, legs)
}

table heading(is_across: Bool, is_forward: Bool) -> Heading {
  true  | true  => :east
  true  | false => :west
  false | true  => :south
  false | false => :north
}

// Prints what times add for each segment, with no blanks and with one time in thirty blank, and
// returns whether those are within their limits.
fn Day.fits(self, limit: F64, limit_with_blanks: F64) -> Bool {
  var untimed = Builder(@town.roads)
  for trip in @trips { untimed.add(trip) }
  (size, segments) = (untimed.finish().size_in_bytes(), F64(@trips.sum(trip => trip.size)))
  cost = F64(@timed_size(false) - size) / segments
  cost_with_blanks = F64(@timed_size(true) - size) / segments
  fits = cost <= limit and cost_with_blanks <= limit_with_blanks
  Console.print(
    "{@name}: {cost.to_fixed(2)} bytes a segment, or {cost_with_blanks.to_fixed(2)} with blanks"
      + if fits { "" } else { ", which is TOO MUCH" }
  )

  fits
}

fn Day.timed_size(self, has_blanks: Bool) -> Int {
  var rng = random.new(2), builder = Builder(@town.roads)
  for trip in @trips {
    seconds = trip.map(_ => if has_blanks and rng.below(30) == 0 { none } else { rng.below(240) })
    builder.add_partly_timed(trip, seconds)
  }

  builder.finish().size_in_bytes()
}
