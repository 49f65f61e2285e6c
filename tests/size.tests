// The tests of compression take `size_in_bytes` at its word, so these compare it with the heap.

import random
import sim
import tripindex { Index }
import ../test/support/trips { timed_index }
import ./worlds { commuter_world, loops, random_world }

fn bytes_to_copy(index: Index) -> Int {
  var twin: Index? = none
  bytes = sim.bytes_allocated(() => { twin = copy index })
  expect twin is not none
  bytes
}

test "an index's size is the memory that a copy of it takes" (seed: u32, is_commute: Bool) {
  var rng = random.new(seed)
  world = if is_commute {
    commuter_world(edit rng, rng.between(1, 100), 1)
  } else {
    random_world(edit rng)
  }

  index = world.index()
  expect index.size_in_bytes() == bytes_to_copy(index)

  timed = timed_index(world.roads, world.timed_trips(each(false, true), edit rng))
  expect timed.size_in_bytes() == bytes_to_copy(timed)
}

test "so is that of an index with no trips" {
  index = loops(each(0, 1, 1000), []).index()
  expect index.size_in_bytes() == bytes_to_copy(index)
}

test "so is that of thousands of timed trips, which is the same in any order" {
  var rng = random.new(each(0..6))
  world = commuter_world(edit rng, 8000, 1)
  var trips = world.timed_trips(true, edit rng)
  index = timed_index(world.roads, trips)
  rng.shuffle(edit trips)
  other = timed_index(world.roads, trips)
  expect index.size_in_bytes() == bytes_to_copy(index)
  expect other.size_in_bytes() == bytes_to_copy(other)
  expect index.size_in_bytes() == other.size_in_bytes()
}
