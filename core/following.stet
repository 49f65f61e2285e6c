// Follows a route through the records, narrowing one range at each turn.

import ./network { RouteError, Segment, is_drivable }
import ./records { Exit, Records, Visits }
import ./routes { Network }

// A position in a route whose segment isn't straight ahead of the one before, and the exit to it.
pub data RouteTurn { at: Size, exit: Exit }

// Checks a route, and finds its turns. Each turn has to wait for the range that the one before it
// gives, so its summary, its exit and its runs are fetched here, a stage at a time for all turns.
pub inline fn find_turns(network: Network, records: Records, route: [Segment]) -> List<RouteTurn>
    fails RouteError {
  var turns = List<RouteTurn>()
  turns.reserve(16)
  network.push_turns(route, edit turns, (at, from, to) => {
    records.prefetch_summary(from)
    records.prefetch_summary(to)
    RouteTurn { at, exit: Exit.untaken() }
  })

  records.prefetch_summary(route[0])
  records.prefetch_summary(route[route.size - 1])
  for turn in turns { records.prefetch_exits(route[turn.at - 1]) }
  for edit turn in turns {
    turn.exit = records.find_exit(route[turn.at - 1], route[turn.at])
  }

  turns
}

// Returns the visits to a route's last segment by the cars that drove all of it.
pub inline fn follow(records: Records, route: [Segment], turns: [RouteTurn]) -> Visits {
  records.prefetch_exits(route[route.size - 1])
  if turns.last() is some(turn) { records.prefetch_arrivals(turn.exit, route[turn.at]) }
  var visits = records.all_visits(route[0])
  for turn in turns {
    visits = records.turn(visits, turn.exit, route[turn.at])
    if visits.count == 0 { return visits }
  }

  records.drive(visits, route[(turns.last()?.at else 0)..], 0).1
}
