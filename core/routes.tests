// A one-way ring of three roads, whose street is 0 1 2.
fn ring() -> Network {
  Network(List.filled_by(3, at => Link { from: u32(at), to: u32((at + 1) % 3) }), [1, 2, outside])
}

fn laps(size: Size) -> List<Segment> { List.filled_by(size, at => u32(at % 3)) }

test "every turn is reported, whatever the route's size" {
  for size in 1..3 * block_size {
    var found = List<Int>()
    ring().push_turns(laps(size), edit found, (at, _, _) => at)
    expect found == List.filled_by((size - 1) / 3, lap => 3 * lap + 3)
  }
}

fn fault(route: [Segment]) -> RouteError? {
  var found: List<Int> = [7]
  ring().push_turns(route, edit found, (at, _, _) => at) catch e {
    expect found == [7]
    return e
  }

  none
}

test "a fault is found wherever it is" {
  expect fault([]) == RouteError.empty
  size = each(1, 2, row_size, row_size + 1, row_size + 2, block_size + 1, block_size + 2, 150)
  for at in 0..size {
    var route = laps(size)
    for unknown in [3, outside] {
      route[at] = unknown
      expect fault(route) == RouteError.unknown_segment(at)
    }

    route[at] = u32((at + 1) % 3)
    if at > 0 { expect fault(route) == RouteError.disconnected(at) }
  }
}
