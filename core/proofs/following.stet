// The steps by which a part of a route is followed as it would be by itself.

part of following

// Going straight on leaves the cars' range as it is, and so does anything once there are none.
pub proof fn stays_joined(
  ahead: [Segment],
  records: Records,
  route: [Segment],
  start: Int,
  at: Int,
  end: Int,
) {
  require 0 <= start <= at < end <= route.size
  require goes_straight(ahead, route, at, end)
    or joined(ahead, records, route, start, at + 1).visits.count == 0
  claim joined(ahead, records, route, start, end) == joined(ahead, records, route, start, at + 1)
}

// A part of a route has the same count as it would by itself.
pub proof fn count_of_part(
  ahead: [Segment],
  records: Records,
  route: [Segment],
  start: Int,
  end: Int,
) {
  require 0 <= start < end <= route.size
  claim count_between(ahead, records, route, start, end)
    == count_between(ahead, records, route[start..end], 0, end - start)

  part = route[start..end]
  prove every size in 1..=part.size {
    joined(ahead, records, route, start, start + size).visits
        == joined(ahead, records, part, 0, size).visits
      and joined(ahead, records, route, start, start + size).at
        == start + joined(ahead, records, part, 0, size).at
  }
}
