// Measures what times cost in a simulated city. The arguments are the number of trips, the city's
// width, and how many trips there are for each timed one.

import random
import tripindex { Builder, Index, Segment }
import ../demo/city { City, Junction }

const query_count = 20_000
const route_size = 20

fn main() -> u8 {
  [trip_count, width, spacing] = Env.args().filter_map(arg => arg.to_int()) else return usage()
  if trip_count < 1 or width < 2 or spacing < 1 { return usage() }

  var rng = random.new(1)
  town = City(width, List.filled_by(40, _ => Junction { x: rng.below(width), y: rng.below(width) }))
  trips = List.filled_by(trip_count, _ => town.random_trip(edit rng))
  seconds = List.filled_by(trip_count.ceil_div(spacing), at => {
    town.random_seconds(trips[at * spacing], edit rng)
  })

  untimed = build("without times", town, trips, [], spacing)
  index = build("with times", town, trips, seconds, spacing)
  timed_size = seconds.sum(times => times.size)
  added = F64(index.size_in_bytes() - untimed.size_in_bytes()) / F64(timed_size)
  Console.print("times add {added.to_fixed(2)} bytes for each of {timed_size} timed segments")

  routes = List.filled_by(query_count, _ => {
    trip = trips[rng.below(trips.size)]
    trip[rng.between(0, max(0, trip.size - route_size))..].first_items(route_size).list()
  })

  time("count", routes, route => index.follow(route).count())
  time("timed count", routes, route => index.follow(route).timed_count())
  time("times", routes, route => index.follow(route).times().size)
  time("median", routes, route => index.follow(route).time_at(50) else 0)
  time("estimate", routes, route => index.estimate(route, 100, 50).pieces.sum(piece => piece.count))
  0
}

fn usage() -> u8 {
  Log.line("give the number of trips, the width and the trips for each timed one: 1000000 100 1")
  2
}

// Every `spacing`th trip takes the next of the `seconds`, while there are any.
fn build(
  name: Str,
  town: City,
  trips: [List<Segment>],
  seconds: [List<Int>],
  spacing: Int,
) -> Index {
  start = Clock.monotonic()
  var builder = Builder(town.roads)
  for at, trip in trips {
    if at % spacing == 0 and seconds.get(at / spacing) is some(times) {
      builder.add_timed(trip, times)
    } else {
      builder.add(trip)
    }
  }

  added = Clock.monotonic()
  index = builder.finish()
  Console.print(
    "{name}: add {(added - start).ms()} ms, finish {(Clock.monotonic() - added).ms()} ms, "
      + "{index.size_in_bytes()} bytes"
  )

  index
}

fn time<E>(name: Str, routes: [List<Segment>], answer: fn([Segment]) -> Int fails E) fails E {
  start = Clock.monotonic()
  total = routes.sum(route => answer(route))
  micros = F64((Clock.monotonic() - start).micros()) / F64(routes.size)
  Console.print("{name}: {micros.to_fixed(2)} us a route (answers average {total / routes.size})")
}
