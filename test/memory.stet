// Checks the memory that times add to an index of a million city trips. It has to be within the
// formula in README.md, and within three bytes a segment if the trips average at least five
// segments, and turn no more often than the ten legs here do: at three junctions in eight.

import random
import tripindex { Builder, Segment }
import ../demo/city { City, Heading, Junction }

const trip_count = 1_000_000

const min_size = 5
const max_turn_share = 3.0 / 8.0

// Trips whose segments each take under four minutes.
data Day { name: Text, town: City, trips: List<List<Segment>> }

fn main() {
  ten_legs().check(3.0, 3.0)
  for width in [8, 9] { drivers(width).check(3.0, 3.0) }
  drivers(13).check(2.63, 2.82)

  whole = drivers(100)
  whole.check(1.69, 1.88)
  beginnings = whole.trips.map(trip => trip.first_items(5).list())
  Day { name: "five segments", town: whole.town, trips: beginnings }.check(3.0, 3.0)

  var rng = random.new(3)
  for shape in edge_shapes() + List.filled_by(6, _ => random_shape(edit rng)) {
    shape.day(edit rng).check(3.0, 3.0)
  }

  // These are too short or turn too often for the promise, so only the formula holds.
  for (size, turn_share, is_rush) in [
    (1, 0.0, false),
    (5, 0.45, true),
    (8, 1.0, true),
    (8, 1.0, false),
  ] {
    day = Shape { width: 300, size, turn_share, is_rush }.day(edit rng)
    day.check(F64.infinity(), F64.infinity())
  }
}

fn random_city(width: Int, edit rng: random.Rng) -> City {
  City(width, List.filled_by(40, _ => Junction { x: rng.below(width), y: rng.below(width) }))
}

// The trips of bench/times.stet.
fn drivers(width: Int) -> Day {
  var rng = random.new(1)
  town = random_city(width, edit rng)
  trips = List.filled_by(trip_count, _ => town.random_trip(edit rng))
  Day { name: "drivers at width {width}", town, trips }
}

fn ten_legs() -> Day {
  var rng = random.new(1)
  town = random_city(100, edit rng)
  trips = List.filled_by(trip_count, _ => {
    drive(town, List.filled_by(10, _ => rng.between(1, 4)), edit rng)
  })

  Day { name: "ten legs", town, trips }
}

// Drives legs of so many blocks, alternately across and up or down and never doubling back, from
// anywhere that keeps them in the city.
fn drive(town: City, blocks: [Int], edit rng: random.Rng) -> List<Segment> {
  var headings = [heading(true, rng.chance(0.5)), heading(false, rng.chance(0.5))]
  if rng.chance(0.5) { headings.reverse() }
  legs = List.filled_by(blocks.size, at => (headings[at % 2], blocks[at]))
  dx = legs.sum(((leg, size)) => leg.dx * size)
  dy = legs.sum(((leg, size)) => leg.dy * size)
  start = Junction {
    x: max(0, -dx) + rng.below(town.width - dx.abs()),
    y: max(0, -dy) + rng.below(town.width - dy.abs()),
  }

  town.route(start, legs)
}

// Trips of `size` segments, which turn at some share of the junctions between those. In a rush,
// drivers head east and south wherever they can, which makes the streets harder to learn.
data Shape { width: Int, size: Int, turn_share: F64, is_rush: Bool } where width >= 2 * size

// The shortest trips that turn the most, from crowded roads to nearly empty ones.
fn edge_shapes() -> List<Shape> {
  [10, 100, 400].flat_map(width => {
    [false, true].map(is_rush => Shape {
      width,
      size: min_size,
      turn_share: max_turn_share,
      is_rush,
    })
  })
}

fn random_shape(edit rng: random.Rng) -> Shape {
  size = min_size + rng.below(1 << rng.below(6))
  Shape {
    width: 2 * size + rng.below(1 << rng.between(3, 9)),
    size,
    turn_share: if rng.chance(0.5) { max_turn_share } else { max_turn_share * rng.float() },
    is_rush: rng.chance(0.5),
  }
}

fn Shape.day(self, edit rng: random.Rng) -> Day {
  town = random_city(@width, edit rng)
  Day { name: "{self}", town, trips: List.filled_by(trip_count, _ => @trip(town, edit rng)) }
}

fn Shape.trip(self, town: City, edit rng: random.Rng) -> List<Segment> {
  var blocks: List<Int> = [1]
  for _ in 1..@size {
    if rng.chance(@turn_share) { blocks.push(1) } else { blocks[blocks.size - 1] += 1 }
  }

  start = Junction { x: rng.below(@width), y: rng.below(@width) }
  var at = start, is_across = rng.chance(0.5), legs = List<(Heading, Int)>()
  for size in blocks {
    place = if is_across { at.x } else { at.y }
    is_forward = place < size or (place + size < @width and (@is_rush or rng.chance(0.5)))
    leg = heading(is_across, is_forward)
    legs.push((leg, size))
    for _ in 0..size { at = at.moved(leg) }
    is_across = not is_across
  }

  town.route(start, legs)
}

table heading(is_across: Bool, is_forward: Bool) -> Heading {
  true  | true  => :east
  true  | false => :west
  false | true  => :south
  false | false => :north
}

// The limits are in bytes a segment, with no blanks and with one time in thirty blank.
fn Day.check(self, limit: F64, limit_with_blanks: F64) {
  var builder = Builder(@town.roads)
  for trip in @trips { builder.add(trip) }
  (untimed, straight_on) = (builder.finish().size_in_bytes(), @commonest_ways())
  for (spacing, has_blanks, most) in [
    (1, false, limit),
    (1, true, limit_with_blanks),
    (30, true, F64.infinity()),
  ] {
    timed = List.filled_by(trip_count.ceil_div(spacing), at => @trips[at * spacing])
    segments = timed.sum(trip => trip.size)
    cost = F64(@timed_size(spacing, has_blanks) - untimed) / F64(segments)
    allowed = min(most, formula(timed, straight_on, spacing) / F64(segments))
    Console.print(
      "{@name}, 1 in {spacing} timed, blanks {has_blanks}: "
        + "{cost.to_fixed(2)} bytes a segment, of {allowed.to_fixed(2)}"
    )

    if cost > allowed { panic("times take too much memory") }
  }
}

fn Day.timed_size(self, spacing: Int, has_blanks: Bool) -> Int {
  var rng = random.new(2), builder = Builder(@town.roads)
  for at, trip in @trips {
    if at % spacing == 0 {
      seconds = trip.map(_ => if has_blanks and rng.below(30) == 0 { none } else { rng.below(240) })
      builder.add_partly_timed(trip, seconds)
    } else {
      builder.add(trip)
    }
  }

  builder.finish().size_in_bytes()
}

// The steps that README.md doesn't count as turns.
fn Day.commonest_ways(self) -> Set<(Segment, Segment)> {
  var counts = Map<(Segment, Segment), Int>()
  for trip in @trips {
    for at in 1..trip.size { counts.increment((trip[at - 1], trip[at])) }
  }

  var ways_out = List.filled(@town.roads.size, (0, Segment(0))), ways_in = copy ways_out
  for (from, to), count in counts {
    if (count, to) > ways_out[from] { ways_out[from] = (count, to) }
    if (count, from) > ways_in[to] { ways_in[to] = (count, from) }
  }

  Set.of(counts.keys().filter(((from, to)) => ways_out[from].1 == to and ways_in[to].1 == from))
}

// The bytes that README.md allows for the times of some trips, which are one in `spacing`.
fn formula(timed: [List<Segment>], straight_on: Set<(Segment, Segment)>, spacing: Int) -> F64 {
  var segments = 0, turns = 0
  for trip in timed {
    segments += trip.size
    for at in 1..trip.size { turns += Int(not straight_on.has((trip[at - 1], trip[at]))) }
  }

  per_turn = F64(9 + segments.bit_width()) / 8.0
  extra = if spacing == 1 { 0.0 } else { (3.0 + F64(spacing).log2()) / 8.0 }
  1.1 * F64(segments) + (1.8 + extra) * F64(timed.size) + (per_turn + extra) * F64(turns)
}
