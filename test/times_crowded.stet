// Checks times and estimates on a few roads that very many trips share.

import random
import ./support/plain_times { check_estimate, check_every_route }
import ./support/trips {
  Trip, add_stops, crowded_road_count, crowded_trip, one_junction, random_part, timed_index,
}

fn main() {
  for has_blanks in [false, true] { crowded_streets(has_blanks) }
}

// So many cars share each street that the table needs its wide form, and a loop brings on the
// slower sort. Most times take more than a byte.
fn crowded_streets(has_blanks: Bool) {
  var rng = random.new(9)
  var trips = List.filled_by(200_000, _ => {
    segments = crowded_trip(edit rng)
    if not rng.chance(0.7) { return Trip { segments, seconds: none } }
    Trip { segments, seconds: segments.map(_ => some(rng.below(1000))) }
  })

  if has_blanks { add_stops(edit trips, edit rng) }
  for has_loop in [false, true] {
    if has_loop {
      trips.push(Trip {
        segments: List.filled(5000, crowded_road_count),
        seconds: List.filled(5000, some(1)),
      })
    }

    rng.shuffle(edit trips)
    index = timed_index(one_junction(crowded_road_count + 1), trips)
    for size in [1, 4, 7] { check_every_route(index, trips, size) }
    for _ in 0..20 {
      route = random_part(trips[rng.below(trips.size)].segments, 15, edit rng)
      check_estimate(index, trips, route, 1 << rng.below(18))
    }
  }
}
