// The road network, and the rule for which lists of segments a car can drive.

// One direction of a street, between two junctions. A junction's number can be any Int.
pub data Road { from: Int, to: Int }

// A road's position in the network's list.
pub type Segment = u32

// Stands for the segment before a trip's first, and the one after its last.
pub const outside: Segment = 0xffff_ffff

// A road whose junctions have been numbered in 32 bits, so that more roads stay in the cache.
pub data Link { from: u32, to: u32 }

// What a Link takes in a list. A new field can change this, and
// `size_in_bytes` is wrong until it's brought up to date, as tests/size.tests would show.
pub const link_bytes = 8

// One road leads to another in the links exactly when it does in the roads.
pub spec fn connect_alike(roads: [Road], links: [Link]) -> Bool {
  links.size == roads.size and every a in 0..roads.size {
    every b in 0..roads.size {
      (links[a].to == links[b].from) == (roads[a].to == roads[b].from)
    }
  }
}

pub fn links_of(roads: [Road]) -> List<Link> {
  require roads.size <= outside
  claim connect_alike(roads, result)

  if roads.all(road => 0 <= road.from <= outside and 0 <= road.to <= outside) {
    return roads.map(road => Link { from: u32(road.from), to: u32(road.to) })
  }

  // A junction is named after one of the roads that leave it.
  var names = Map<Int, Segment>()
  for segment, road in roads {
    invariant every junction: Int {
      if names.get(junction) is some(name) { name < segment and roads[name].from == junction }
    }

    invariant every at in 0..segment { names.has(roads[at].from) }

    names[road.from] = u32(segment)
  }

  roads.map(road => Link {
    from: names.get(road.from) else outside,
    to: names.get(road.to) else outside,
  })
}

// Why a trip or a route can't be driven. `at` is the position in it of the first segment at fault.
pub type RouteError = empty | unknown_segment(at: Int) | disconnected(at: Int)

RouteError is Shown {
  fn text(self) -> Text {
    match self {
      :empty => "there are no segments"
      :unknown_segment(at) => "the segment at position {at} isn't in the network"
      :disconnected(at) => "the segment at position {at} doesn't start where the one before it ends"
    }
  }
}

// Every segment is a road, and each starts at the junction where the one before it ends.
pub spec fn is_connected(links: [Link], route: [Segment]) -> Bool {
  (every segment in route { segment < links.size })
    and every at in 1..route.size { links[route[at - 1]].to == links[route[at]].from }
}

pub spec fn is_drivable(links: [Link], route: [Segment]) -> Bool {
  route.size > 0 and is_connected(links, route)
}

// The route has that fault, and nothing is wrong with it before there.
pub spec fn is_first_fault(links: [Link], route: [Segment], fault: RouteError) -> Bool {
  match fault {
    :empty => route.size == 0
    :unknown_segment(at) =>
      0 <= at < route.size and is_connected(links, route[..at]) and route[at] >= links.size
    :disconnected(at) => {
      0 < at < route.size
        and is_connected(links, route[..at])
        and route[at] < links.size
        and links[route[at - 1]].to != links[route[at]].from
    }
  }
}

pub fn check_route(links: [Link], route: [Segment]) fails RouteError {
  claim succeeds == is_drivable(links, route)
  claim if fails fault { is_first_fault(links, route, fault) }
  claim never panics

  if route.is_empty() { fail :empty }
  for at, segment in route {
    if segment >= links.size { fail :unknown_segment(at) }
    if at > 0 and links[route[at - 1]].to != links[segment].from { fail :disconnected(at) }
  }
}
