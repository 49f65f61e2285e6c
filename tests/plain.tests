// A slow version of the package, written from SPEC.md, that reads every trip for every answer.

pub fn count(trips: [List<u32>], route: [u32]) -> Int {
  var total = 0
  for trip in trips {
    for at in 0..trip.size {
      if trip[at..].starts_with(route) { total += 1 }
    }
  }

  total
}

// How many trips end with the route.
pub fn ended(trips: [List<u32>], route: [u32]) -> Int { trips.count(trip => trip.ends_with(route)) }

// Each segment that came straight after the route, and how often, with the most common first.
pub fn turns(trips: [List<u32>], route: [u32]) -> List<(u32, Int)> {
  var counts = Map<u32, Int>()
  for trip in trips {
    for at in route.size..trip.size {
      if trip[..at].ends_with(route) { counts.increment(trip[at]) }
    }
  }

  counts.into_list().sorted_by(((segment, times)) => (-times, segment))
}
