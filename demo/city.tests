import tripindex { Builder }

test "every simulated trip can be driven" (seed: u32) {
  town = City(5, [Junction { x: 0, y: 0 }])
  var builder = Builder(town.roads), rng = random.new(seed)
  builder.add(town.random_trip(edit rng))
}

test "a route follows its stretches" {
  town = City(3, [Junction { x: 0, y: 0 }])
  route = town.route(Junction { x: 0, y: 0 }, [(:east, 2), (:south, 1)])
  expect route.map(segment => town.roads[segment].to) == [1, 2, 5]
}
