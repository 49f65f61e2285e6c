// A slow version of the package, written from the spec, that reads every trip for every answer.

import ../test/support/trips { Trip }

pub fn count(trips: [List<u32>], route: [u32]) -> Int {
  var total = 0
  for trip in trips {
    for at in 0..trip.size {
      if trip[at..].starts_with(route) { total += 1 }
    }
  }

  total
}

// How many trips end with the route.
pub fn ended(trips: [List<u32>], route: [u32]) -> Int { trips.count(trip => trip.ends_with(route)) }

// Each segment that came straight after the route, and how often, with the most common first.
pub fn turns(trips: [List<u32>], route: [u32]) -> List<(u32, Int)> {
  var counts = Map<u32, Int>()
  for trip in trips {
    for at in route.size..trip.size {
      if trip[..at].ends_with(route) { counts.increment(trip[at]) }
    }
  }

  counts.into_list().sorted_by(((segment, times)) => (-times, segment))
}

// Tries every division, without assuming that a long piece is a good choice. A single segment is
// always a piece, since it either has enough passages or is flagged.
pub fn fewest_pieces(trips: [List<u32>], route: [u32], min_passages: Int) -> Int {
  var fewest: List<Int> = [0]  // For each length of prefix.
  for end in 1..=route.size {
    var best = fewest[end - 1] + 1
    for start in 0..end - 1 {
      if fewest[start] + 1 < best and count(trips, route[start..end]) >= min_passages {
        best = fewest[start] + 1
      }
    }

    fewest.push(best)
  }

  fewest[route.size]
}

// The time of each timed passage, with the shortest first.
pub fn times(trips: [Trip], route: [u32]) -> List<Int> {
  var found = List<Int>()
  for trip in trips {
    seconds = trip.seconds else continue
    for at in 0..trip.segments.size {
      if not trip.segments[at..].starts_with(route) { continue }
      known = seconds[at..at + route.size].filter_map(time => time)
      if known.size == route.size { found.push(known.sum()) }
    }
  }

  found.sorted()
}

// The parts of the trips that have times, cut at each blank. Their passages are the timed ones.
pub fn timed_parts(trips: [Trip]) -> List<List<u32>> {
  var parts = List<List<u32>>()
  for trip in trips {
    seconds = trip.seconds else continue
    parts.push([])
    for at, time in seconds {
      if time is none { parts.push([]) } else { parts[parts.size - 1].push(trip.segments[at]) }
    }
  }

  parts.filter(part => not part.is_empty())
}

// Tries every time, without working out a position.
pub fn time_at(all: [Int], percentile: Int) -> Int? {
  all.filter(time => 100 * all.count(other => other <= time) >= percentile * all.size).min()
}
