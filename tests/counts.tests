import random
import tripindex { Builder, Road }
import ./plain
import ./worlds { loops, random_world }

test "a passage has to follow every segment consecutively" {
  index = loops(5, [[0, 1, 2], [3, 0, 1, 2, 3], [0, 1, 3, 2], [0, 1], [1, 2], [2, 1, 0]]).index()
  expect index.follow([0, 1, 2]).count() == 2
  expect index.follow([0, 1]).count() == 4
  expect index.follow([1]).count() == 6
  expect index.follow([0, 2]).count() == 0
}

test "the end of one trip doesn't join the start of another" {
  index = loops(4, [[0, 1], [2, 3]]).index()
  expect index.follow([1, 2]).count() == 0 and index.follow([3, 0]).count() == 0
}

test "each time around a loop is a passage" {
  expect loops(1, [[0, 0, 0, 0]]).index().follow([0, 0]).count() == 3
}

test "a road that nobody drove has no passages" {
  expect loops(2, []).index().follow([0, 1]).count() == 0
  expect loops(2, [[0]]).index().follow([1, 0, 0]).count() == 0
  expect loops(0, []).index().follow([0]) fails :unknown_segment(0)
}

test "refused trips leave nothing behind, and the same routes are refused" {
  var builder = Builder([Road { from: 1, to: 2 }, Road { from: 2, to: 3 }])
  expect builder.add([0, 1, 0]) fails :disconnected(2)
  expect builder.add([0, 2]) fails :unknown_segment(1)
  expect builder.add([]) fails :empty
  builder.add([0, 1])

  index = builder.finish()
  expect index.follow([0]).count() == 1 and index.follow([0, 1]).count() == 1
  expect index.follow([0, 1, 0]) fails :disconnected(2)
  expect index.follow([]) fails :empty
}

test "counts agree with reading every trip" (seed: u32) {
  var rng = random.new(seed)
  world = random_world(edit rng)
  index = world.index()
  for _ in 0..10 {
    route = world.random_route(edit rng)
    expect index.follow(route).count() == plain.count(world.trips, route)
  }
}

test "repeating a trip 2,000 times adds only a few bytes" {
  trip: List<u32> = [0, 1, 2, 3, 4, 5]
  index = loops(6, List.filled(2000, trip)).index()
  expect index.follow(trip).count() == 2000
  expect index.size_in_bytes() <= loops(6, [trip]).index().size_in_bytes() + 2 * trip.size
}
