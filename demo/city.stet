// A square grid of two-way streets, and simulated drivers who cross it.

import random
import tripindex { Road, Segment }

// Drivers prefer avenues, which are every fourth street in each direction.
const avenue_spacing = 4

pub table Heading | dx: Int | dy: Int {
  north           | 0       | -1
  east            | 1       | 0
  south           | 0       | 1
  west            | -1      | 0
}

pub data Junction { x: Int, y: Int }

pub fn Junction.moved(self, heading: Heading) -> Junction {
  Junction { x: @x + heading.dx, y: @y + heading.dy }
}

fn Junction.distance(self, other: Junction) -> Int { (@x - other.x).abs() + (@y - other.y).abs() }

pub type City {
  pub readonly width: Int,
  pub readonly roads: List<Road>,
  // For each segment, the way that it runs.
  pub readonly headings: List<Heading>,
  // For each junction, the segments that leave it.
  exits: List<List<Segment>>,
  // Places such as stations, where most trips start or end.
  hubs: List<Junction>,
}

pub fn City.new(width: Int, take hubs: List<Junction>) -> City {
  require width >= 2, hubs.size > 0

  var city = City { width, roads: [], headings: [], exits: List.filled(width * width, []), hubs }
  for from in 0..width * width {
    for heading in Heading.all {
      to = city.junction(from).moved(heading)
      if not (0 <= to.x < width and 0 <= to.y < width) { continue }
      city.exits[from].push(u32(city.roads.size))
      city.roads.push(Road { from, to: to.y * width + to.x })
      city.headings.push(heading)
    }
  }

  city
}

// A city whose hubs are at random junctions.
pub fn random_city(width: Int, edit rng: random.Rng, hub_count: Size = 40) -> City {
  hubs = List.filled_by(hub_count, _ => Junction { x: rng.below(width), y: rng.below(width) })
  City(width, hubs)
}

pub fn City.junction(self, number: Int) -> Junction {
  Junction { x: number % @width, y: number / @width }
}

fn City.exits_of(self, at: Junction) -> [Segment] { @exits[at.y * @width + at.x] }

// Returns the segments along some legs, each of which is a heading and a number of blocks.
pub fn City.route(self, start: Junction, legs: [(Heading, Int)]) -> List<Segment> {
  var route = List<Segment>(), at = start
  for (heading, blocks) in legs {
    for _ in 0..blocks {
      segment = @exits_of(at).first_where(exit => @headings[exit] == heading)
      route.push(segment else panic("the route leaves the city"))
      at = at.moved(heading)
    }
  }

  route
}

pub fn City.random_trip(self, edit rng: random.Rng) -> List<Segment> {
  var at = @random_place(edit rng), goal = at, trip = List<Segment>()
  while goal == at { goal = @random_place(edit rng) }
  while at != goal {
    exits = @exits_of(at)
    heading = trip.last().map(segment => @headings[segment])
    best = exits.max_by(exit => appeal(at, @headings[exit], heading, goal)) else panic("no exit")

    // Now and then a driver takes any turn, which makes detours and loops.
    segment = if rng.chance(0.03) { exits[rng.below(exits.size)] } else { best }
    trip.push(segment)
    at = at.moved(@headings[segment])
  }

  trip
}

// The seconds that a driver spends on each segment of a trip, which are under four minutes. Each
// driver has a pace, turning takes longer, and now and then there's a wait at a junction.
pub fn City.random_seconds(self, trip: [Segment], edit rng: random.Rng) -> List<Int> {
  pace = rng.between(15, 45)
  List.filled_by(trip.size, at => {
    is_turn = at > 0 and @headings[trip[at]] != @headings[trip[at - 1]]
    wait = if rng.chance(0.2) { rng.below(180) } else { 0 }
    pace + wait + if is_turn { 10 } else { 0 }
  })
}

fn City.random_place(self, edit rng: random.Rng) -> Junction {
  if rng.chance(0.6) { return @hubs[rng.below(@hubs.size)] }
  Junction { x: rng.below(@width), y: rng.below(@width) }
}

// A driver wants to get closer, then to be on an avenue, and then to keep going straight.
fn appeal(at: Junction, heading: Heading, current: Heading?, goal: Junction) -> (Bool, Bool, Bool) {
  street = if heading.dx == 0 { at.x } else { at.y }
  is_closer = at.moved(heading).distance(goal) < at.distance(goal)
  (is_closer, street % avenue_spacing == 0, current == heading)
}
