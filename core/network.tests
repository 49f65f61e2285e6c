// A two-way street between junctions 1 and 2, and a loop at 2.
const roads: List<Road> = [
  Road { from: 1, to: 2 },
  Road { from: 2, to: 1 },
  Road { from: 2, to: 2 },
]

test "a car may turn back, and drive a road again" {
  check_route(roads, [0])
  check_route(roads, [0, 1, 0, 2, 2, 1])
}

test "a refusal names the first segment at fault" {
  expect check_route(roads, []) fails :empty
  expect check_route(roads, [3]) fails :unknown_segment(0)
  expect check_route(roads, [0, 0xffff_ffff, 0]) fails :unknown_segment(1)
  expect check_route(roads, [0, 0]) fails :disconnected(1)
  expect check_route(roads, [0, 1, 2, 9]) fails :disconnected(2)
}

expect "{RouteError.unknown_segment(2)}" == "the segment at position 2 isn't in the network"
