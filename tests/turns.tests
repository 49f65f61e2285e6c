import random
import tripindex { NextTurns, Turn }
import ./plain
import ./worlds { loops, random_world }

test "where cars go next depends on the whole route" {
  index = loops(5, [[0, 2, 3], [0, 2, 4], [0, 2, 4], [0, 2], [1, 2, 3], [1, 2, 3]]).index()
  expect index.follow([0, 2]).next_turns()
    == NextTurns { turns: [Turn { segment: 4, count: 2 }, Turn { segment: 3, count: 1 }], ended: 1 }

  expect index.follow([1, 2]).next_turns().turns == [Turn { segment: 3, count: 2 }]
}

test "equally common turns are in order of segment" {
  index = loops(4, [[0, 3], [0, 1], [0, 2], [0, 2]]).index()
  expect index.follow([0]).next_turns().turns.map(turn => turn.segment) == [2, 1, 3]
}

test "a route with no passages has no turns" {
  index = loops(3, [[0, 1, 0]]).index()
  expect index.follow([2]).next_turns() == NextTurns { turns: [], ended: 0 }
  expect index.follow([1, 0, 1]).next_turns() == NextTurns { turns: [], ended: 0 }
}

test "a junction may have hundreds of exits" {
  index = loops(400, List.filled_by(600, at => [0, u32(1 + at % 300), 0])).index()
  next = index.follow([0]).next_turns()
  expect next.ended == 600
  expect next.turns == List.filled_by(300, at => Turn { segment: u32(at + 1), count: 2 })
  for exit in 1..400 {
    expect index.follow([0, u32(exit), 0]).count() == if exit <= 300 { 2 } else { 0 }
  }
}

test "next turns agree with reading every trip, and add up to the count" (seed: u32) {
  var rng = random.new(seed)
  world = random_world(edit rng)
  index = world.index()
  for _ in 0..10 {
    route = world.random_route(edit rng)
    passages = index.follow(route)
    next = passages.next_turns()
    expect next.turns.map(turn => (turn.segment, Int(turn.count)))
      == plain.turns(world.trips, route)
    expect next.ended == plain.ended(world.trips, route)
    expect next.turns.sum(turn => turn.count) + next.ended == passages.count()
  }
}
