// Follows a route through the records, narrowing one range at each turn.

part proofs/following

import ./network { RouteError, Segment, is_drivable, is_first_fault }
import ./records { Exit, Records, Visits }
import ./routes { Network, goes_straight, is_straight, turns_before }

// A position in a route whose segment isn't straight ahead of the one before, and the exit to it.
pub data RouteTurn { at: Size, exit: Exit }

// `turns` has just the route's turns after position `start`, in order, and their exits.
pub spec fn lists_turns(
  ahead: [Segment],
  records: Records,
  route: [Segment],
  start: Int,
  turns: [RouteTurn],
) -> Bool {
  (every turn in turns {
    1 <= turn.at < route.size
      and not is_straight(ahead, route[turn.at - 1], route[turn.at])
      and turn.exit == records.exit_to(route[turn.at - 1], route[turn.at])
  })
    and every k in 0..=turns.size {
      goes_straight(
        ahead,
        route,
        if k == 0 { start } else { turns[k - 1].at },
        if k == turns.size { route.size } else { turns[k].at },
      )
    }
}

// Where some cars last joined a street, and their visits there.
pub spec data Joined { at: Int, visits: Visits }

// Follows `route[start..end]` as far as its last turn, or the one that nobody took.
pub spec fn joined(
  ahead: [Segment],
  records: Records,
  route: [Segment],
  start: Int,
  end: Int,
) -> Joined {
  require 0 <= start < end <= route.size
  decreases end - start
  claim start <= result.at < end

  if end == start + 1 {
    return Joined { at: start, visits: records.visits_to(route[start]) }
  }

  before = joined(ahead, records, route, start, end - 1)
  (from, to) = (route[end - 2], route[end - 1])
  if before.visits.count == 0 or is_straight(ahead, from, to) { return before }
  Joined { at: end - 1, visits: records.after_turn(before.visits, records.exit_to(from, to), to) }
}

// The count that the records give for `route[start..end]`.
pub spec fn count_between(
  ahead: [Segment],
  records: Records,
  route: [Segment],
  start: Int,
  end: Int,
) -> Int {
  require 0 <= start < end <= route.size

  last = joined(ahead, records, route, start, end)
  if last.visits.count == 0 {
    0
  } else {
    records.left(last.visits, route[last.at..end], end - 1 - last.at)
  }
}

// Checks a route, and finds its turns. Each turn has to wait for the range that the one before it
// gives, so its summary, its exit and its runs are fetched here, a stage at a time for all turns.
pub inline fn find_turns(network: Network, records: Records, route: [Segment]) -> List<RouteTurn>
    fails RouteError {
  claim succeeds == is_drivable(network.links, route)
  claim if fails fault { is_first_fault(network.links, route, fault) }
  claim if succeeds { lists_turns(network.ahead, records, route, 0, result) }

  var turns = List<RouteTurn>()
  turns.reserve(16)
  network.push_turns(route, edit turns, (at, from, to) => {
    records.prefetch_summary(from)
    records.prefetch_summary(to)
    RouteTurn { at, exit: Exit.untaken() }
  })

  proof routes.turns_have_no_gaps(network.ahead, route, route.size)
  records.prefetch_summary(route[0])
  records.prefetch_summary(route[route.size - 1])
  for turn in turns { records.prefetch_exits(route[turn.at - 1]) }
  for k, edit turn in turns {
    invariant every j in 0..k {
      turns[j].exit == records.exit_to(route[turns[j].at - 1], route[turns[j].at])
    }

    turn.exit = records.find_exit(route[turn.at - 1], route[turn.at])
  }

  turns
}

// Returns the visits to a route's last segment by the cars that drove all of it.
pub inline fn follow(
  ahead: ProofOnly<List<Segment>>,
  records: Records,
  route: [Segment],
  turns: [RouteTurn],
) -> Visits {
  proved require lists_turns(ahead, records, route, 0, turns)
  claim result.count == count_between(ahead, records, route, 0, route.size)

  records.prefetch_exits(route[route.size - 1])
  if turns.last() is some(turn) { records.prefetch_arrivals(turn.exit, route[turn.at]) }
  var visits = records.all_visits(route[0]), at: Size = 0
  for k, turn in turns {
    invariant at == if k == 0 { 0 } else { turns[k - 1].at }
    invariant at < route.size and joined(ahead, records, route, 0, at + 1) == Joined { at, visits }

    if visits.count == 0 { break }
    proof stays_joined(ahead, records, route, 0, at, turn.at)
    (visits, at) = (records.turn(visits, turn.exit, route[turn.at]), turn.at)
  }

  proof stays_joined(ahead, records, route, 0, at, route.size)
  if visits.count == 0 { visits } else { records.drive(visits, route[at..], 0).1 }
}
