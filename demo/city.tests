import tripindex { Builder }

test "every simulated trip can be driven" (seed: u32) {
  town = City(5, [Junction { x: 0, y: 0 }])
  var builder = Builder(town.roads), rng = random.new(seed)
  builder.add(town.random_trip(edit rng))
}

test "every segment is given a time under four minutes" (seed: u32) {
  town = City(5, [Junction { x: 0, y: 0 }])
  var rng = random.new(seed)
  trip = town.random_trip(edit rng)
  seconds = town.random_seconds(trip, edit rng)
  expect seconds.size == trip.size and seconds.all(time => 0 <= time < 240)
}

test "a route follows its legs" {
  town = City(3, [Junction { x: 0, y: 0 }])
  route = town.route(Junction { x: 0, y: 0 }, [(:east, 2), (:south, 1)])
  expect route.map(segment => town.roads[segment].to) == [1, 2, 5]
}
