// A two-way street between junctions 1 and 2, and a loop at 2.
const roads: List<Road> = [
  Road { from: 1, to: 2 },
  Road { from: 2, to: 1 },
  Road { from: 2, to: 2 },
]

const links: List<Link> = links_of(roads)

test "a car may turn back, and drive a road again" {
  check_route(links, [0])
  check_route(links, [0, 1, 0, 2, 2, 1])
}

test "a refusal names the first segment at fault" {
  expect check_route(links, []) fails :empty
  expect check_route(links, [3]) fails :unknown_segment(0)
  expect check_route(links, [0, 0xffff_ffff, 0]) fails :unknown_segment(1)
  expect check_route(links, [0, 0]) fails :disconnected(1)
  expect check_route(links, [0, 1, 2, 9]) fails :disconnected(2)
}

expect "{RouteError.empty}" == "there are no segments"

expect "{RouteError.disconnected(1)}"
  == "the segment at position 1 doesn't start where the one before it ends"

expect "{RouteError.unknown_segment(2)}" == "the segment at position 2 isn't in the network"

test "a junction's number can be any Int" {
  far = each(-1, 1 << 32, (1 << 32) + 1, Int.min_value(), Int.max_value())
  odd = links_of([
    Road { from: 1, to: far },
    Road { from: far, to: 0 },
    Road { from: 0xffff_ffff, to: 1 },
  ])
  check_route(odd, [2, 0, 1])
  expect check_route(odd, [0, 0]) fails :disconnected(1)
  expect check_route(odd, [0, 2]) fails :disconnected(1)
  expect check_route(odd, [1, each(u32(0), 1, 2)]) fails :disconnected(1)
}
