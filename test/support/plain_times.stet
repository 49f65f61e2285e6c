// Checks an index's times and estimates against a plain reading of its trips.

import tripindex { Index, Segment }
import ./check { check }
import ./trips { Trip }

// Each part of a timed trip between its blanks, or all of it if it has none, has the trip's time.
pub fn check_own_times(index: Index, trip: Trip) {
  seconds = trip.seconds else panic("the trip is untimed")
  var start = 0
  for timed in seconds.split_where(time => time is none) {
    if not timed.is_empty() {
      times = index.follow(trip.segments[start..start + timed.size]).times()
      check(times.has(sum_of(timed) else panic("a blank")), "a trip's own time")
    }

    start += timed.size + 1
  }
}

pub fn check_estimate(index: Index, trips: [Trip], route: [Segment], min_passages: Int) {
  for piece in index.estimate(route, min_passages, 100).pieces {
    times = read_every_trip(trips, route[piece.start..piece.end])
    check(index.follow(route[piece.start..piece.end]).times() == times, "a piece's times")
    check(piece.count == times.size and piece.time == times.max(), "a piece's count and time")
    check(piece.is_thin == (times.size < min_passages), "a piece's flag")
    if piece.end < route.size {
      longer = read_every_trip(trips, route[piece.start..piece.end + 1])
      check(longer.size < min_passages, "a piece is as long as it can be")
    }
  }
}

// Checks the times of every route of this size that a trip with times drove.
pub fn check_every_route(index: Index, trips: [Trip], size: Size) {
  var all = Map<List<Segment>, List<Int>>()
  for trip in trips {
    seconds = trip.seconds else continue
    for at in 0..seconds.size - size + 1 {
      edit times = all.get_or_insert(trip.segments[at..at + size], [])
      if sum_of(seconds[at..at + size]) is some(time) { times.push(time) }
    }
  }

  for route, times in all {
    passages = index.follow(route)
    check(passages.timed_count() == times.size and passages.times() == times.sorted(), "the times")
  }
}

fn read_every_trip(trips: [Trip], route: [Segment]) -> List<Int> {
  var times = List<Int>()
  for trip in trips {
    seconds = trip.seconds else continue
    for at in 0..seconds.size {
      if trip.segments[at] == route[0] and trip.segments[at..].starts_with(route) {
        times.push(sum_of(seconds[at..at + route.size]) else continue)
      }
    }
  }

  times.sorted()
}

// There's no sum if one of the times is blank.
fn sum_of(seconds: [Int?]) -> Int? {
  var sum = 0
  for time in seconds { sum += try time }
  sum
}
