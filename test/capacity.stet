// Fills an index to its very last place with laps of a ring, and checks its answers.

import tripindex { Builder, Full, Index, Segment, Turn }
import ./support/check { check }
import ./support/full_ring { laps, last_size, long_count, long_size, road_count }
import ./support/trips { ring }

fn main() {
  long = laps(0, long_size)
  var builder = Builder(ring(road_count))
  for _ in 0..long_count { builder.add(long) }
  check(not fits(edit builder, long), "another long trip doesn't fit")
  check(not fits(edit builder, long[..last_size + 1]), "a trip that's one too long doesn't fit")
  check(fits(edit builder, long[..last_size]), "a trip that just fits is accepted")
  check(not fits(edit builder, [0]), "nothing more fits")

  index = builder.finish()
  for first in 0..road_count {
    for size in [1, 2, 129, road_count, road_count + 1] { check_answers(index, first, size) }
  }

  for size in [last_size, last_size + 1, long_size, long_size + 1] { check_answers(index, 0, size) }

  pieces = index.divide(laps(0, 2 * long_size + 1), 1)
  check(
    pieces.map(piece => Int(piece.end)) == [long_size, 2 * long_size, 2 * long_size + 1],
    "the pieces",
  )
  check(pieces[0].count == long_count and pieces[2].count == passages(0, 1), "the pieces' counts")
}

fn fits(edit builder: Builder, trip: [Segment]) -> Bool {
  builder.add(trip) catch Full {} { return false }
  true
}

// How many times the trips drove `size` segments from road `first` on.
fn passages(first: Int, size: Int) -> Int {
  long_count * passages_in(long_size, first + size) + passages_in(last_size, first + size)
}

// A trip has one passage that ends after `end` segments, and another on each later lap.
fn passages_in(trip_size: Int, end: Int) -> Int {
  if end > trip_size { 0 } else { (trip_size - end) / road_count + 1 }
}

fn check_answers(index: Index, first: Int, size: Size) {
  found = index.follow(laps(first, size))
  next = found.next_turns()
  (count, went_on) = (passages(first, size), passages(first, size + 1))
  check(found.count() == count, "the count")
  check(next.ended == count - went_on, "the trips that ended")

  turn = Turn { segment: u32((first + size) % road_count), count: went_on }
  check(next.turns == List.filled(min(went_on, 1), turn), "the turns")
}
