// The steps by which a piece is shown to be what following it would give.

part of division

proof fn step_on(
  ahead: [Segment],
  records: Records,
  route: [Segment],
  start: Int,
  turns: [RouteTurn],
) {
  require 0 < start < route.size, lists_turns(ahead, records, route, start - 1, turns)

  spec is_turn = turns.size > 0 and turns[0].at == start
  claim lists_turns(ahead, records, route, start, if is_turn { turns[1..] } else { turns })
}

proof fn skip_turns(
  ahead: [Segment],
  records: Records,
  route: [Segment],
  start: Int,
  turns: [RouteTurn],
  taken: Int,
  at: Int,
) {
  require lists_turns(ahead, records, route, start, turns), 0 <= taken <= turns.size
  require (if taken == 0 { start } else { turns[taken - 1].at }) <= at
  require at < if taken == turns.size { route.size } else { turns[taken].at }
  claim lists_turns(ahead, records, route, at, turns[taken..])
}

// The count of a route that goes some steps past its last turn is what's left of the cars there.
proof fn count_along(
  ahead: [Segment],
  records: Records,
  route: [Segment],
  start: Int,
  at: Int,
  stop: Int,
  steps: Int,
) {
  require 0 <= start <= at, goes_straight(ahead, route, at, stop), 0 <= steps < stop - at

  spec last = joined(ahead, records, route, start, at + 1)

  require last.at == at, last.visits.count > 0 or steps == 0

  claim count_between(ahead, records, route, start, at + steps + 1)
    == records.left(last.visits, route[at..stop], steps)
  claim if steps == 0 {
    count_between(ahead, records, route, start, at + 1) == last.visits.count
  }

  stays_joined(ahead, records, route, start, at, at + steps + 1)
  records.left_ignores_the_rest(last.visits, route[at..stop], route[at..at + steps + 1], steps)
}
