// The road network, and the rule for which lists of segments a car can drive.

// One direction of a street, between two junctions. A junction's number can be any Int.
pub data Road { from: Int, to: Int }

// A road's position in the network's list.
pub type Segment = u32

// Stands for the segment before a trip's first, and the one after its last.
pub const outside: Segment = 0xffff_ffff

// Why a trip or a route can't be driven. `at` is the position in it of the first segment at fault.
pub type RouteError = empty | unknown_segment(at: Int) | disconnected(at: Int)

RouteError is Shown {
  fn text(self) -> Text {
    match self {
      :empty => "there are no segments"
      :unknown_segment(at) => "the segment at position {at} isn't in the network"
      :disconnected(at) => "the segment at position {at} doesn't start where the one before it ends"
    }
  }
}

// Every segment is a road, and each starts at the junction where the one before it ends.
pub spec fn is_connected(roads: [Road], route: [Segment]) -> Bool {
  (every segment in route { segment < roads.size })
    and every at in 1..route.size { roads[route[at - 1]].to == roads[route[at]].from }
}

pub spec fn is_drivable(roads: [Road], route: [Segment]) -> Bool {
  route.size > 0 and is_connected(roads, route)
}

pub fn check_route(roads: [Road], route: [Segment]) fails RouteError {
  claim succeeds == is_drivable(roads, route)
  claim never panics

  if route.is_empty() { fail :empty }
  for at, segment in route {
    if segment >= roads.size { fail :unknown_segment(at) }
    if at > 0 and roads[route[at - 1]].to != roads[segment].from { fail :disconnected(at) }
  }
}
