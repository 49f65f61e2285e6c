// Fills an index to its very last place with timed laps of a ring, and checks its times. It takes
// several gigabytes, so the gate leaves it out:
//
//     stet build slow/capacity.stet -o tmp/capacity && tmp/capacity

import tripindex { Builder, Full, Segment }
import ../test/support/check { check }
import ../test/support/full_ring { laps, last_size, long_count, long_size, road_count }
import ../test/support/trips { ring }

fn main() {
  for has_blank in [false, true] { fill(has_blank) }
}

// If `has_blank`, the very last time but one is left blank.
fn fill(has_blank: Bool) {
  route = laps(0, long_size)
  var builder = Builder(ring(road_count))
  var seconds = List.filled_by(long_size, at => at % 200), totals = List<Int>()
  for trip in 0..long_count {
    seconds[0] = trip
    builder.add_timed(route, seconds)
    totals.push(seconds.sum())
  }

  seconds[last_size - 1] = 86_400
  check(not fits(edit builder, route[..last_size + 1], seconds, has_blank), "one segment too many")
  check(fits(edit builder, route[..last_size], seconds, has_blank), "a trip that just fits")

  index = builder.finish()
  check(index.follow(route).times() == totals, "the long trips' times")
  check(index.follow(route[last_size - 1..last_size]).time_at(100) == 86_400, "the very last time")
  timed_size = if has_blank { last_size - 2 } else { last_size }
  check(
    index.estimate(route[..timed_size], 1, 100).total == seconds[..timed_size].sum(),
    "the last trip",
  )

  last_two = index.follow(route[last_size - 2..last_size])
  check(last_two.timed_count() == last_two.count() - Int(has_blank), "the passage with the blank")
  check(index.estimate(route + route, 1, 0).total == 2 * totals[0], "a route longer than any trip")
}

fn fits(edit builder: Builder, trip: [Segment], seconds: [Int], has_blank: Bool) -> Bool {
  if has_blank {
    partial = List.filled_by(trip.size, at => if at == trip.size - 2 { none } else { seconds[at] })
    builder.add_partly_timed(trip, partial) catch Full {} { return false }
  } else {
    builder.add_timed(trip, seconds[..trip.size]) catch Full {} { return false }
  }

  true
}
