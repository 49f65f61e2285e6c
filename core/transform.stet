// The graph form of the Burrows-Wheeler transform. A *visit* is one trip's drive along one segment.
// Each segment's visits are ordered by the segment before, then the one before that, and so on,
// with the start of a trip ahead of any segment. So the visits that end a given route are adjacent.

import ./network { Segment }
import ./suffixes

// Stands for the next segment of a trip that has none.
pub const trip_end: Segment = 0xffff_ffff

// Trips that are laid end to end. `ends` says where each one stops in `visits`.
pub data Trips { visits: List<Segment> = [], ends: List<u32> = [] }

pub data Transform {
  // Where each visit went next, with segment 0's visits first.
  nexts: List<Segment>,
  // For each segment, how many visits it has, and how many of those start a trip.
  visit_counts: List<u32>,
  start_counts: List<u32>,
}

fn Trips.get(self, number: Int) -> [Segment] {
  @visits[(if number == 0 { 0 } else { @ends[number - 1] })..@ends[number]]
}

// No trip may be empty.
pub fn transform(take trips: Trips, segment_count: Size) -> Transform {
  var visit_counts = List.filled(segment_count, u32(0))
  var start_counts = List.filled(segment_count, u32(0))
  for segment in trips.visits { visit_counts[segment] += 1 }
  for number in 0..trips.ends.size { start_counts[trips.get(number)[0]] += 1 }

  trip_count = u32(trips.ends.size)
  text = reversed_text(trips)
  var order = suffixes.sort_suffixes(text, trip_count + segment_count)

  // The separators sort first, and are dropped. What comes before a visit in the text is its next.
  for at in trip_count..order.size {
    suffix = order[at]
    is_last = suffix == 0 or text[suffix - 1] < trip_count
    order[at - trip_count] = if is_last { trip_end } else { text[suffix - 1] - trip_count }
  }

  order.truncate(order.size - trip_count)
  Transform { nexts: order, visit_counts, start_counts }
}

// Writes each trip backward, so that a suffix is a visit's history, and then a separator of its
// own. The separators are the symbols below the number of trips, and segments come after them.
//
// Visits with the same whole history are ordered by their separators. Any order would give the same
// answers, but sorting the trips puts those that go on the same way together, for longer runs.
fn reversed_text(take trips: Trips) -> List<u32> {
  trip_count = u32(trips.ends.size)
  var sorted = List.filled_by(trip_count, number => trips.get(number))
  sorted.sort_with((a, b) => a < b)

  var text = List<u32>()
  text.reserve_exact(trips.visits.size + trip_count)
  for number, trip in sorted {
    for segment in reverse trip { text.push(trip_count + segment) }
    text.push(u32(number))
  }

  text
}
