// Times the index on a simulated city. The arguments are the number of trips and the city's width.

import random
import tripindex { Builder, Segment }
import ../demo/city { random_city }
import ./timing { random_routes, route_size, time }

const query_count = 200_000

fn main() -> u8 {
  [trips_arg, width_arg] = Env.args() else return usage()
  trip_count = trips_arg.to_int() else return usage()
  width = width_arg.to_int() else return usage()
  if trip_count < 1 or width < route_size { return usage() }

  var rng = random.new(1)
  town = random_city(width, edit rng)
  trips = List.filled_by(trip_count, _ => town.random_trip(edit rng))
  driven = trips.sum(trip => trip.size)
  Console.print("{town.roads.size} roads, {trip_count} trips, {driven} segments driven")

  start = Clock.monotonic()
  var builder = Builder(town.roads)
  for trip in trips { builder.add(trip) }
  index = builder.finish()
  Console.print("build: {(Clock.monotonic() - start).ms()} ms")
  bits = (8.0 * F64(index.size_in_bytes()) / F64(driven)).to_fixed(2)
  Console.print("size: {index.size_in_bytes()} bytes, {bits} bits for each segment driven")

  routes = random_routes(trips, query_count, edit rng)
  time("count", routes, route => index.follow(route).count())
  time("next turns", routes, route => index.follow(route).next_turns().turns.size)
  time("divide", routes, route => index.divide(route, 100).size)
  time("count by reading every trip", routes[..5], route => scan(trips, route))
  0
}

fn usage() -> u8 {
  Log.line("give the number of trips, and a width of at least {route_size}, as in: 1000000 100")
  2
}

fn scan(trips: [List<Segment>], route: [Segment]) -> Int {
  var count = 0
  for trip in trips {
    for at, segment in trip {
      if segment == route[0] and trip[at..].starts_with(route) { count += 1 }
    }
  }

  count
}
