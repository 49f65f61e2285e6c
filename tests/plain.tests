// A slow version of the package, written from SPEC.md, that reads every trip for every answer.

pub fn count(trips: [List<u32>], route: [u32]) -> Int {
  var total = 0
  for trip in trips {
    for at in 0..trip.size {
      if trip[at..].starts_with(route) { total += 1 }
    }
  }

  total
}
