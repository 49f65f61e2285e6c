// The graph form of the Burrows-Wheeler transform. Each street's stretches are ordered by their
// entry, then by the turn before that, and so on back to the start of the trip. That orders the
// cars on each segment by the roads that led there, so those that have driven a given route are
// adjacent.

import ./layout { Layout }
import ./suffixes
import ./turns { unseen }

// Returns the rank of each stretch's exit, in that order. `text` is the trips' turns.
pub fn sort_stretches(layout: Layout, text: [u32]) -> List<u32> {
  trips = sorted_trips(layout, text)
  trip_count = u32(trips.size)

  // Each trip is written backward, so that a suffix is a stretch's history, and then a separator of
  // its own. The separators are the symbols below the number of trips, and entries come after them.
  var history = List<u32>()
  history.reserve_exact(text.size)
  for separator, trip in trips {
    for number in reverse trip[..trip.size - 1] {
      history.push(trip_count + layout.entries.ranks[number])
    }

    history.push(u32(separator))
  }

  // The separators sort first, and are dropped. What comes before a stretch's entry is its exit.
  var order = suffixes.sort_suffixes(history, trip_count + layout.entries.numbers.size)
  for at in trip_count..order.size {
    before: Int = if order[at] == 0 { -1 } else { history[order[at] - 1] }
    exit = if before < trip_count {
      trip = trips[before + 1]
      trip[trip.size - 1]
    } else {
      layout.entries.numbers[before - trip_count]
    }

    order[at - trip_count] = layout.exits.ranks[exit]
  }

  order.truncate(order.size - trip_count)
  order
}

// Stretches with the same whole history are ordered by their separators. Any order would give the
// same answers, but sorting the trips puts those that go on the same way together, for longer runs.
fn sorted_trips(layout: Layout, text: [u32]) -> List<[u32]> {
  var trips = List<[u32]>(), start = 0
  for at, number in text {
    if layout.entries.ranks[number] != unseen { continue }
    trips.push(text[start..at + 1])
    start = at + 1
  }

  trips.sort_with((a, b) => {
    shared = a.common_prefix(b).size
    if shared == 0 {
      return layout.entries.ranks[a[0]] < layout.entries.ranks[b[0]]
    }

    shared < a.size and layout.exits.ranks[a[shared]] < layout.exits.ranks[b[shared]]
  })

  trips
}
