// Checks the memory that times take for laps of a ring of two roads. Every step is a commonest way,
// but each into road 0 crosses the ring's cut, so only the formula in README.md holds.

import tripindex { Segment }
import ./support/check { check }
import ./support/memory { formula, trip_count }
import ./support/trips { Trip, index_of, ring, timed_index }

const laps = 5

fn main() {
  lap: List<Segment> = [1, 0]
  trip = Trip { segments: lap.repeat(laps), seconds: List.filled(2 * laps, some(30)) }
  untimed = index_of(ring(2), List.filled(trip_count, trip.segments))
  index = timed_index(ring(2), List.filled(trip_count, trip))

  added = F64(index.size_in_bytes() - untimed.size_in_bytes())
  allowed = formula(2 * laps * trip_count, trip_count, laps * trip_count, 1)
  check(added <= allowed, "the formula, with a turn for each lap")
  check((added / 1e6).to_fixed(1) == "32.7", "the megabytes that README.md gives")

  passages = index.follow(lap)
  check(passages.count() == laps * trip_count, "a passage for each lap")
  check(passages.time_at(50) == 60, "a lap's time")
}
