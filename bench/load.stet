// Times a whole day's work: a million trips are indexed, and 300,000 routes are asked about.
// Trips are simulated a batch at a time, so that the peak memory is mostly the package's own.

import random
import tripindex { Builder, Index, Segment }
import ../demo/city { City, random_city }

const width = 100
const batch_count = 100
const batch_trips = 10_000
const batch_routes = 3000
const min_passages = 30

fn main() {
  var rng = random.new(1)
  town = random_city(width, edit rng)
  var routes = List<List<Segment>>(), driven = 0

  var start = Clock.monotonic()
  var builder = Builder(town.roads)
  var adding = Clock.monotonic() - start
  for _ in 0..batch_count {
    trips = List.filled_by(batch_trips, _ => town.random_trip(edit rng))
    driven += trips.sum(trip => trip.size)
    for _ in 0..batch_routes { routes.push(random_route(town, trips, edit rng)) }

    start = Clock.monotonic()
    for trip in trips { builder.add(trip) }
    adding += Clock.monotonic() - start
  }

  start = Clock.monotonic()
  index = builder.finish()
  finishing = Clock.monotonic() - start

  start = Clock.monotonic()
  var digest: u64 = 0
  for route in routes { ask(index, route, edit digest) }
  asking = Clock.monotonic() - start

  Console.print("{town.roads.size} roads, {driven} segments driven, answers {digest.hex(16)}")
  Console.print("add {adding.ms()} ms, finish {finishing.ms()} ms, ask {asking.ms()} ms")
  Console.print(
    "total {(adding + finishing + asking).ms()} ms, index {index.size_in_bytes()} bytes"
  )
}

// Two routes in three are part of a trip that was driven, and the rest are part of a new one.
fn random_route(town: City, trips: [List<Segment>], edit rng: random.Rng) -> List<Segment> {
  size = rng.between(5, 100)
  is_new = rng.below(3) == 0
  loop {
    trip = if is_new { town.random_trip(edit rng) } else { copy trips[rng.below(trips.size)] }
    if trip.size >= size {
      return trip[rng.between(0, trip.size - size)..][..size].list()
    }
  }
}

// Mixes every answer into the digest, so that two builds can be compared.
fn ask(index: Index, route: [Segment], edit digest: u64) {
  passages = index.follow(route)
  mix(edit digest, passages.count())

  next = passages.next_turns()
  mix(edit digest, next.ended)
  for turn in next.turns {
    mix(edit digest, turn.segment)
    mix(edit digest, turn.count)
  }

  for piece in index.divide(route, min_passages) {
    mix(edit digest, piece.end)
    mix(edit digest, 2 * piece.count + Int(piece.is_thin))
  }
}

fn mix(edit digest: u64, number: Int) { digest = (digest ^ u64(number)) *% 0x100_0000_01b3 }
