import ./network { Road, Segment, outside }
import ./trips { Trips }

// Returns the streets, and for each stretch in order, the segment where it ended and the next one.
fn transformed(
  road_count: Size,
  added: [List<Segment>],
) -> (List<Segment>, List<(Segment, Segment)>) {
  var trips = Trips(List.filled(road_count, Road { from: 0, to: 0 }))
  for trip in added { trips.add(trip) }
  counts = trips.review()
  layout = Layout(trips.streets, trips.turns.all, counts)
  exits = sort_stretches(layout, trips.text).map(rank => layout.turns[layout.exits.numbers[rank]])
  (trips.streets.segments, exits.map(turn => (turn.from, turn.to)))
}

test "a street's stretches are ordered by the roads that led there" {
  (segments, exits) = transformed(6, [[1, 2, 3], [0, 2, 4], [2, 3], [1, 2]])
  expect segments == [0, 1, 2, 3, 4, 5]

  // On the street 1 2 3, the two that start at 1 are first, then the one from 0, then the one that
  // starts at 2.
  expect exits == [(0, 2), (2, outside), (3, outside), (2, 4), (3, outside), (4, outside)]
}

test "trips with the same history are grouped by where they go" {
  (_, exits) = transformed(4, [[0, 2], [0, 1], [0, 3], [0, 2], [0, 1], [0, 3]])
  expect exits[..4] == [(0, 1), (0, 1), (0, 2), (0, 2)]
}

expect transformed(2, []).1 == []
