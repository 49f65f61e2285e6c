// Measures what times cost in a simulated city. The arguments are the number of trips, the city's
// width, how many trips there are for each timed one, and optionally how many times there are for
// each blank one.

import random
import tripindex { Builder, Index, Segment }
import ../demo/city { City, random_city }
import ./timing { random_routes, time }

const query_count = 20_000

fn main() -> u8 {
  numbers = Env.args().filter_map(arg => arg.to_int())
  [trip_count, width, spacing, ..] = numbers else return usage()
  if trip_count < 1 or width < 2 or numbers[2..].any(number => number < 1) { return usage() }

  var rng = random.new(1)
  town = random_city(width, edit rng)
  trips = List.filled_by(trip_count, _ => town.random_trip(edit rng))
  seconds = List.filled_by(trip_count.ceil_div(spacing), at => {
    town.random_seconds(trips[at * spacing], edit rng)
  })

  untimed = build("without times", town, trips, (edit builder, at) => builder.add(trips[at]))
  index = if numbers.get(3) is some(blank_spacing) {
    var stops = random.new(2)
    blanked = seconds.map(times => {
      times.map(time => if stops.below(blank_spacing) == 0 { none } else { time })
    })

    build("with blanks", town, trips, (edit builder, at) => {
      if at % spacing != 0 { return builder.add(trips[at]) }
      builder.add_partly_timed(trips[at], blanked[at / spacing])
    })
  } else {
    build("with times", town, trips, (edit builder, at) => {
      if at % spacing != 0 { return builder.add(trips[at]) }
      builder.add_timed(trips[at], seconds[at / spacing])
    })
  }

  timed_size = seconds.sum(times => times.size)
  added = F64(index.size_in_bytes() - untimed.size_in_bytes()) / F64(timed_size)
  Console.print(
    "times add {added.to_fixed(2)} bytes for each of {timed_size} segments of timed trips"
  )

  routes = random_routes(trips, query_count, edit rng)
  time("count", routes, route => index.follow(route).count())
  time("timed count", routes, route => index.follow(route).timed_count())
  time("times", routes, route => index.follow(route).times().size)
  time("median", routes, route => index.follow(route).time_at(50) else 0)
  time("estimate", routes, route => index.estimate(route, 100, 50).pieces.sum(piece => piece.count))
  0
}

fn usage() -> u8 {
  Log.line("give the number of trips, the width and the trips for each timed one: 1000000 100 1")
  Log.line("a fourth number, such as 30, leaves one time in that many blank")
  2
}

// `add` adds the trip that has some position.
fn build<E>(
  name: Str,
  town: City,
  trips: [List<Segment>],
  add: fn(edit Builder, Int) fails E,
) -> Index fails E {
  start = Clock.monotonic()
  var builder = Builder(town.roads)
  for at in 0..trips.size { add(edit builder, at) }
  added = Clock.monotonic()
  index = builder.finish()
  Console.print(
    "{name}: add {(added - start).ms()} ms, finish {(Clock.monotonic() - added).ms()} ms, "
      + "{index.size_in_bytes()} bytes"
  )

  index
}
