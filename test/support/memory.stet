// Days of a million city trips, and the check of the memory that their times add to an index. The
// scripts test/memory_*.stet each run it on other days.

import random
import tripindex { Builder, Segment }
import ../../demo/city { City, Heading, Junction, random_city }
import ./check { check }
import ./trips { index_of }

pub const trip_count = 1_000_000

// The promise of three bytes covers trips that average at least five segments, and turn no more
// often than the ten legs in memory_drivers.stet do.
pub const min_size = 5
pub const max_turn_share = 3.0 / 8.0

// Trips whose segments each take under four minutes.
pub data Day { name: Text, town: City, trips: List<List<Segment>> }

// Trips of `size` segments, which turn at some share of the junctions between those. In a rush,
// drivers head east and south wherever they can, which makes the streets harder to learn.
pub data Shape { width: Int, size: Int, turn_share: F64, is_rush: Bool } where width >= 2 * size

pub fn Shape.day(self, edit rng: random.Rng) -> Day {
  town = random_city(@width, edit rng)
  Day { name: "{self}", town, trips: List.filled_by(trip_count, _ => @trip(town, edit rng)) }
}

fn Shape.trip(self, town: City, edit rng: random.Rng) -> List<Segment> {
  var blocks: List<Int> = [1]
  for _ in 1..@size {
    if rng.chance(@turn_share) { blocks.push(1) } else { blocks[blocks.size - 1] += 1 }
  }

  start = Junction { x: rng.below(@width), y: rng.below(@width) }
  var at = start, is_across = rng.chance(0.5), legs = List<(Heading, Int)>()
  for size in blocks {
    place = if is_across { at.x } else { at.y }
    is_forward = place < size or (place + size < @width and (@is_rush or rng.chance(0.5)))
    leg = heading(is_across, is_forward)
    legs.push((leg, size))
    for _ in 0..size { at = at.moved(leg) }
    is_across = not is_across
  }

  town.route(start, legs)
}

pub table heading(is_across: Bool, is_forward: Bool) -> Heading {
  true  | true  => :east
  true  | false => :west
  false | true  => :south
  false | false => :north
}

// Times have to be within the formula in README.md, and within limits in bytes a segment, with no
// blanks and with one time in thirty blank.
pub fn Day.check(self, limit: F64, limit_with_blanks: F64) {
  (untimed, straight_on) = (index_of(@town.roads, @trips).size_in_bytes(), @commonest_ways())
  for (spacing, has_blanks, most) in [
    (1, false, limit),
    (1, true, limit_with_blanks),
    (30, true, F64.infinity()),
  ] {
    timed = List.filled_by(trip_count.ceil_div(spacing), at => @trips[at * spacing])
    segments = timed.sum(trip => trip.size)
    cost = F64(@timed_size(spacing, has_blanks) - untimed) / F64(segments)
    turns = timed.sum(trip => turn_count(trip, straight_on))
    allowed = min(most, formula(segments, timed.size, turns, spacing) / F64(segments))
    Console.print(
      "{@name}, 1 in {spacing} timed, blanks {has_blanks}: "
        + "{cost.to_fixed(2)} bytes a segment, of {allowed.to_fixed(2)}"
    )

    check(cost <= allowed, "the memory that times take")
  }
}

fn Day.timed_size(self, spacing: Int, has_blanks: Bool) -> Int {
  var rng = random.new(2), builder = Builder(@town.roads)
  for at, trip in @trips {
    if at % spacing == 0 {
      seconds = trip.map(_ => if has_blanks and rng.below(30) == 0 { none } else { rng.below(240) })
      builder.add_partly_timed(trip, seconds)
    } else {
      builder.add(trip)
    }
  }

  builder.finish().size_in_bytes()
}

// The steps that are the commonest way both out of one segment and into the next.
fn Day.commonest_ways(self) -> Set<(Segment, Segment)> {
  var counts = Map<(Segment, Segment), Int>()
  for trip in @trips {
    for at in 1..trip.size { counts.increment((trip[at - 1], trip[at])) }
  }

  var ways_out = List.filled(@town.roads.size, (0, Segment(0))), ways_in = copy ways_out
  for (from, to), count in counts {
    if (count, to) > ways_out[from] { ways_out[from] = (count, to) }
    if (count, from) > ways_in[to] { ways_in[to] = (count, from) }
  }

  Set.of(counts.keys().filter(((from, to)) => ways_out[from].1 == to and ways_in[to].1 == from))
}

// README.md also counts a step across a cut. Leaving those out only makes the check stricter.
fn turn_count(trip: [Segment], straight_on: Set<(Segment, Segment)>) -> Int {
  var turns = 0
  for at in 1..trip.size { turns += Int(not straight_on.has((trip[at - 1], trip[at]))) }
  turns
}

// The README's 8 million segments, below which a position among them fits in so many bits.
const eight_million_bits = 23

// The bytes that README.md allows for the times of some trips, which are one in `spacing` of all.
pub fn formula(segments: Int, trips: Int, turns: Int, spacing: Int) -> F64 {
  // This is negative below 4 million segments, where the check is stricter than README.md.
  doublings = segments.bit_width() - eight_million_bits
  (per_segment, per_trip, per_turn) = (1.1, 1.8, 4.0 + F64(doublings) / 8.0)
  for_untimed = if spacing == 1 { 0.0 } else { (3.0 + F64(spacing).log2()) / 8.0 }
  per_segment * F64(segments)
    + (per_trip + for_untimed) * F64(trips)
    + (per_turn + for_untimed) * F64(turns)
}

expect formula(8_000_000, 0, 1000, 1) - formula(8_000_000, 0, 0, 1) == 4000.0
expect formula(25_000_000, 0, 1000, 1) - formula(25_000_000, 0, 0, 1) == 4250.0
