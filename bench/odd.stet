// Times inputs that are nothing like a city's day, so that tuning for one doesn't slow the others.

import random
import tripindex { Builder, Road, Segment }
import ../demo/city { City, Junction }
import ../test/support/trips { one_junction }

fn main() {
  var rng = random.new(1)
  time("tiny, 10,000 times", one_junction(4), [[0, 1, 2], [0, 1], [1, 2], [1, 3]], 10_000)

  town = City(100, [Junction { x: 50, y: 50 }])
  time("ten trips in a city", town.roads, List.filled_by(10, _ => town.random_trip(edit rng)), 10)

  exits = List.filled_by(town.roads.size, at => u32(at)).group_by(road => town.roads[road].from)
  walks = List.filled_by(100_000, _ => walk(town.roads, exits, 70, edit rng))
  time("random walks", town.roads, walks, 1)

  lines = List.filled_by(100, _ => walk(town.roads, exits, 700, edit rng))
  time("bus lines", town.roads, lines.repeat(100), 1)

  trips = List.filled_by(200_000, _ => town.random_trip(edit rng))
  time("trips in sorted order", town.roads, trips.sorted(), 1)

  lap: List<Segment> = [0, 1, 2]
  time("an endless loop", one_junction(3), [lap.repeat(1_000_000)], 1)

  through = List.filled_by(1_000_000, at => [u32(1 + at / 10), 0, u32(1 + at % 100_000)].list())
  time("an enormous junction", one_junction(100_001), through, 1)
}

fn walk(
  roads: [Road],
  exits: Map<Int, List<Segment>>,
  size: Size,
  edit rng: random.Rng,
) -> List<Segment> {
  var segment = u32(rng.below(roads.size))
  List.filled_by(size, _ => {
    choices = exits.get(roads[segment].to) else panic("a dead end")
    segment = choices[rng.below(choices.size)]
    segment
  })
}

// Builds the index, and asks about the start of each of the first 20,000 trips.
fn time(name: Str, roads: [Road], trips: [List<Segment>], repeats: Int) {
  var building = 0s, asking = 0s, total = 0, size = 0
  for _ in 0..repeats {
    start = Clock.monotonic()
    var builder = Builder(roads.list())
    for trip in trips { builder.add(trip) }
    index = builder.finish()
    built = Clock.monotonic()

    for trip in trips.first_items(20_000) {
      route = trip.first_items(50)
      passages = index.follow(route)
      total += passages.count() + passages.next_turns().ended + index.divide(route, 30).size
    }

    building += built - start
    asking += Clock.monotonic() - built
    size = index.size_in_bytes()
  }

  Console.print("{name}: build {building.ms()} ms, ask {asking.ms()} ms, {size} bytes ({total})")
}
