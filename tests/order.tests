// The order in which trips are added changes no answer, nor the index's size.

import random
import ../test/support/trips { timed_index }
import ./worlds { World, commuter_world, random_world }

fn shuffled(world: World, edit rng: random.Rng) -> World {
  var trips = copy world.trips
  rng.shuffle(edit trips)
  World { roads: world.roads, trips }
}

fn expect_alike(world: World, other: World, edit rng: random.Rng) {
  (index, other_index) = (world.index(), other.index())
  expect index.size_in_bytes() == other_index.size_in_bytes()
  for _ in 0..10 {
    route = world.random_route(edit rng)
    min_passages = rng.between(0, index.follow(route[..1]).count() + 1)
    expect index.follow(route).count() == other_index.follow(route).count()
    expect index.follow(route).next_turns() == other_index.follow(route).next_turns()
    expect index.divide(route, min_passages) == other_index.divide(route, min_passages)
  }
}

test "reversing or shuffling the trips changes nothing" (seed: u32, is_commute: Bool) {
  var rng = random.new(seed)
  world = if is_commute {
    commuter_world(edit rng, rng.between(1, 100), 1)
  } else {
    random_world(edit rng)
  }

  expect_alike(world, World { ..world, trips: world.trips.reversed() }, edit rng)
  expect_alike(world, shuffled(world, edit rng), edit rng)
}

test "shuffling timed and untimed trips changes no time, nor the size" (seed: u32) {
  var rng = random.new(seed)
  world = random_world(edit rng)
  var trips = world.timed_trips(each(false, true), edit rng)
  index = timed_index(world.roads, trips)
  rng.shuffle(edit trips)
  other = timed_index(world.roads, trips)
  expect index.size_in_bytes() == other.size_in_bytes()
  for _ in 0..10 {
    route = world.random_route(edit rng)
    expect index.follow(route).times() == other.follow(route).times()
  }
}
