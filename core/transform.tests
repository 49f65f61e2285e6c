test "a segment's visits are ordered by the roads that led there" {
  // The trips are 1 2 3, 0 2 4, 2 3 and 1 2.
  trips = Trips { visits: [1, 2, 3, 0, 2, 4, 2, 3, 1, 2], ends: [3, 6, 8, 10] }
  result = transform(trips, 6)
  expect result.visit_counts == [1, 2, 4, 2, 1, 0]
  expect result.start_counts == [1, 2, 1, 0, 0, 0]

  // At segment 2, the trip that starts there is first, then the one from 0, then the two from 1.
  expect result.nexts == [2, 2, 2, 3, 4, trip_end, 3, trip_end, trip_end, trip_end]
}

test "trips with the same history are grouped by where they go" {
  trips = Trips { visits: [0, 2, 0, 1, 0, 2, 0, 1], ends: [2, 4, 6, 8] }
  expect transform(trips, 3).nexts[..4] == [1, 1, 2, 2]
}

expect transform(Trips {}, 2).nexts == []
