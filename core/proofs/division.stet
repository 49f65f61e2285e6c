// The steps by which a piece is shown to be what following it would give.

part of division

// The count of a route that goes some steps past its last turn is what's left of the cars there.
proof fn count_along(
  ahead: [Segment],
  records: Records,
  route: [Segment],
  start: Int,
  at: Int,
  stop: Int,
  steps: Int,
) {
  require 0 <= start <= at, goes_straight(ahead, route, at, stop), 0 <= steps < stop - at

  spec last = joined(ahead, records, route, start, at + 1)

  require last.at == at, last.visits.count > 0 or steps == 0

  claim count_between(ahead, records, route, start, at + steps + 1)
    == records.left(last.visits, route[at..stop], steps)
  claim if steps == 0 {
    count_between(ahead, records, route, start, at + 1) == last.visits.count
  }

  records.left_ignores_the_rest(last.visits, route[at..stop], route[at..at + steps + 1], steps)
}
