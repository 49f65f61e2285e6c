// What follows from the claims on `follow`, `divide` and `estimate`, in terms of the trips
// themselves.

import ./core/division { covers }
import ./tripindex { Index, Piece, Segment }

// How many times the trips drove all of a route's segments, with nothing between them.
pub spec fn passages(trips: [List<Segment>], route: [Segment]) -> Int {
  trips.sum(trip => passages_in(trip, route))
}

spec fn passages_in(trip: [Segment], route: [Segment]) -> Int {
  range_list(0, trip.size).count(at => is_driven_at(trip, route, at))
}

spec fn is_driven_at(trip: [Segment], route: [Segment], at: Int) -> Bool {
  0 <= at <= trip.size - route.size and every k in 0..route.size { trip[at + k] == route[k] }
}

// `follow` gives the true count for every part of a route.
pub spec fn counts_truly(index: Index, trips: [List<Segment>], route: [Segment]) -> Bool {
  every start in 0..route.size {
    every end in start + 1..=route.size {
      index.count_of(route[start..end]) == passages(trips, route[start..end])
    }
  }
}

// The pieces cover the route, and each has enough passages or else is one segment.
pub spec fn is_division(
  trips: [List<Segment>],
  route: [Segment],
  pieces: [Piece],
  min_passages: Int,
) -> Bool {
  covers(pieces, route.size) and every piece in pieces {
    piece.start < piece.end <= route.size
      and (piece.end == piece.start + 1
        or passages(trips, route[piece.start..piece.end]) >= min_passages)
  }
}

// If `follow` counts truly, then so does `divide`, and no other division has fewer pieces, or gets
// further along the route in as many.
pub proof fn divide_is_best(
  index: Index,
  trips: [List<Segment>],
  route: [Segment],
  min_passages: Int,
  other: [Piece],
) {
  require counts_truly(index, trips, route), is_division(trips, route, other, min_passages)
  claim if index.divide(route, min_passages) returns pieces {
    is_division(trips, route, pieces, min_passages)
      and (every piece in pieces {
        piece.count == passages(trips, route[piece.start..piece.end])
      })
      and pieces.size <= other.size
      and every k in 0..pieces.size { pieces[k].end >= other[k].end }
  }

  if index.divide(route, min_passages) returns pieces {
    stays_ahead(trips, route, min_passages, pieces, other, pieces.size)
  }
}

// Every part of a route has its true count of timed passages. `trips` are just the timed trips,
// cut into the parts between their blanks.
pub spec fn counts_timed_truly(index: Index, trips: [List<Segment>], route: [Segment]) -> Bool {
  every start in 0..route.size {
    every end in start + 1..=route.size {
      index.timed_count_of(route[start..end]) == passages(trips, route[start..end])
    }
  }
}

// The same holds of an estimate's pieces, going by the timed trips.
pub proof fn estimate_is_best(
  index: Index,
  trips: [List<Segment>],
  route: [Segment],
  min_passages: Int,
  percentile: Int,
  other: [Piece],
) {
  require counts_timed_truly(index, trips, route), is_division(trips, route, other, min_passages)
  claim if index.estimate(route, min_passages, percentile) returns estimate {
    pieces = estimate.division()
    is_division(trips, route, pieces, min_passages)
      and pieces.size <= other.size
      and every k in 0..pieces.size { pieces[k].end >= other[k].end }
  }

  if index.estimate(route, min_passages, percentile) returns estimate {
    stays_ahead(trips, route, min_passages, estimate.division(), other, estimate.pieces.size)
  }
}

proof fn stays_ahead(
  trips: [List<Segment>],
  route: [Segment],
  min_passages: Int,
  pieces: [Piece],
  other: [Piece],
  count: Int,
) {
  require covers(pieces, route.size), is_division(trips, route, other, min_passages)
  require every piece in pieces {
    piece.start < piece.end <= route.size
      and (piece.end == route.size
        or passages(trips, route[piece.start..piece.end + 1]) < min_passages
        or passages(trips, route[piece.start..piece.end]) < min_passages)
  }

  require 0 <= count <= pieces.size
  decreases count
  claim count <= other.size and every k in 0..count { pieces[k].end >= other[k].end }

  if count == 0 { return }
  stays_ahead(trips, route, min_passages, pieces, other, count - 1)
  (piece, rival) = (pieces[count - 1], other[count - 1])

  // So if the rival ended later, the piece and its next segment would be a part of the rival.
  prove rival.start <= piece.start
  if piece.end < rival.end {
    part_is_as_traveled(trips, route, rival.start, piece.start, piece.end, rival.end)
    part_is_as_traveled(trips, route, rival.start, piece.start, piece.end + 1, rival.end)
  }
}

// `route[start..end]` is a part of `route[first..last]`, so it has at least as many passages.
proof fn part_is_as_traveled(
  trips: [List<Segment>],
  route: [Segment],
  first: Int,
  start: Int,
  end: Int,
  last: Int,
) {
  require 0 <= first <= start < end <= last <= route.size
  claim passages(trips, route[start..end]) >= passages(trips, route[first..last])

  (part, whole) = (route[start..end], route[first..last])
  prove every trip in trips { passages_in(trip, part) >= passages_in(trip, whole) } by {
    part_is_as_driven(trip, part, whole, start - first, trip.size)
  }
}

proof fn part_is_as_driven(
  trip: [Segment],
  part: [Segment],
  whole: [Segment],
  offset: Int,
  end: Int,
) {
  require part.size > 0, is_driven_at(whole, part, offset), end >= 0
  decreases end
  claim range_list(0, min(end + offset, trip.size)).count(at => is_driven_at(trip, part, at))
    >= range_list(0, end).count(at => is_driven_at(trip, whole, at))

  if end == 0 { return }
  part_is_as_driven(trip, part, whole, offset, end - 1)
}
