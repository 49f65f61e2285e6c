// Draws the routes that a benchmark asks about, and times its questions.

import random
import tripindex { Segment }

pub const route_size = 20

// Each is `route_size` segments of some trip, or all of a shorter one.
pub fn random_routes(
  trips: [List<Segment>],
  count: Size,
  edit rng: random.Rng,
) -> List<List<Segment>> {
  List.filled_by(count, _ => {
    trip = trips[rng.below(trips.size)]
    trip[rng.between(0, max(0, trip.size - route_size))..].first_items(route_size).list()
  })
}

// Prints the sum of the answers too, so that two builds can be compared.
pub fn time<E>(name: Str, routes: [List<Segment>], answer: fn([Segment]) -> Int fails E) fails E {
  start = Clock.monotonic()
  total = routes.sum(route => answer(route))
  micros = F64((Clock.monotonic() - start).micros()) / F64(routes.size)
  Console.print(
    "{name}: {micros.to_fixed(2)} us a route (answers add up to {total}, "
      + "and average {total / routes.size})"
  )
}
