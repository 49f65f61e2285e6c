fn streets_of(segment_count: Size, taken: [(Segment, Segment, u32)]) -> List<List<Segment>> {
  turns = taken.map(((from, to, _)) => Turn { from, to })
  streets = Streets(segment_count, turns, taken.map(((_, _, count)) => count))
  for place, segment in streets.segments {
    is_last = streets.bounds.has(u32(place + 1))
    expect streets.places[segment] == place
    expect streets.ahead[segment] == if is_last { outside } else { streets.segments[place + 1] }
  }

  List.filled_by(streets.bounds.size - 1, at => {
    streets.segments[streets.bounds[at]..streets.bounds[at + 1]].list()
  })
}

test "a street follows the commonest turns" {
  expect streets_of(4, [(2, 0, 9), (2, 1, 3), (3, 0, 5), (0, 1, 4), (1, outside, 99)])
    == [[2, 0, 1], [3]]
}

test "the order of equally common turns doesn't matter" {
  expect streets_of(3, [(0, 1, 1), (0, 2, 1)]) == streets_of(3, [(0, 2, 1), (0, 1, 1)])
}

test "a ring is opened" {
  expect streets_of(4, [(0, 0, 1), (1, 3, 1), (3, 2, 1), (2, 1, 1)]) == [[0], [1, 3, 2]]
}

test "a ring is cut before its lowest-numbered segment, and every 128 from there" {
  backward = List.filled_by(130, at => (u32((at + 1) % 130), u32(at), u32(1)))
  expect streets_of(130, backward).map(street => (street[0], street.size)) == [(0, 128), (2, 2)]
}

test "a long road is several streets" {
  size = 2 * max_street_size + 1
  taken = List.filled_by(size, at => (u32(at), u32((at + 1) % size), u32(1)))
  expect streets_of(size, taken).map(street => street.size) == [max_street_size, max_street_size, 1]
}
