// Checks times and estimates of very long routes, on one trip that drives a million laps.

import tripindex { Segment }
import ./support/check { check }
import ./support/trips { Trip, ring, timed_index }

const laps = 1_000_000
const lap: List<Segment> = [0, 1, 2]
const lap_seconds: List<Int?> = [1, 300, 86_400]

fn main() {
  endless_loop()
  loop_with_a_stop()
}

// A long route has many passages, which mustn't be added up a segment at a time.
fn endless_loop() {
  trip = Trip { segments: lap.repeat(laps), seconds: lap_seconds.repeat(laps) }
  index = timed_index(ring(3), [trip])
  half = laps / 2
  check(
    index.follow(lap.repeat(half)).times() == List.filled(half + 1, half * 86_701),
    "passages that overlap",
  )

  estimate = index.estimate(lap.repeat(2 * laps + 1), 1, 100)
  check(estimate.pieces.size == 3, "a route longer than any trip")
  check(estimate.total == (2 * laps + 1) * 86_701, "that route's total")
}

// Nor must they be searched for a blank a segment at a time.
fn loop_with_a_stop() {
  var seconds = lap_seconds.repeat(laps)
  seconds[3 * 400_000 + 1] = none
  trip = Trip { segments: lap.repeat(laps), seconds }
  index = timed_index(ring(3), [trip])

  // There are 400,000 whole laps before the stop, and 599,999 after it.
  check(
    index.follow(lap.repeat(300_000)).times() == List.filled(100_001 + 300_000, 300_000 * 86_701),
    "passages on either side of a stop",
  )

  estimate = index.estimate(trip.segments, 1, 100)
  check(
    estimate.pieces.map(piece => Int(piece.end)) == [3 * 599_999, 3 * laps],
    "pieces that avoid a stop",
  )
  check(estimate.total == laps * 86_701, "those pieces' total")
}
