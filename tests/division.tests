import random
import tripindex { Builder, Piece, Road }
import ./plain
import ./worlds { loops, random_world }

fn piece(start: Size, end: Size, count: Size) -> Piece {
  Piece { start, end, count, is_thin: false }
}

fn thin(at: Size, count: Size) -> Piece { Piece { start: at, end: at + 1, count, is_thin: true } }

test "a piece needs at least the minimum, and exactly that many will do" {
  index = loops(4, [[0, 1, 2, 3], [0, 1, 2], [1, 2, 3], [2, 3]]).index()
  expect index.divide([0, 1, 2, 3], 1) == [piece(0, 4, 1)]
  expect index.divide([0, 1, 2, 3], 2) == [piece(0, 3, 2), piece(3, 4, 3)]
  expect index.divide([0, 1, 2, 3], 3) == [thin(0, 2), piece(1, 3, 3), piece(3, 4, 3)]
}

test "each thin segment is flagged by itself" {
  index = loops(5, [[0, 1, 2], [0], [4], [4]]).index()
  expect index.divide([0, 1, 2, 3, 4], 2)
    == [piece(0, 1, 2), thin(1, 1), thin(2, 1), thin(3, 0), piece(4, 5, 2)]
}

test "a turn that nobody took divides two busy segments, and flags neither" {
  expect loops(2, [[0], [1]]).index().divide([0, 1], 1) == [piece(0, 1, 1), piece(1, 2, 1)]
}

test "the minimum may be any number" {
  index = loops(3, [[0, 1]]).index()
  expect index.divide([0, 2, 1], each(0, -1, Int.min_value())) == [piece(0, 3, 0)]
  expect index.divide([0, 1], Int.max_value()) == [thin(0, 1), thin(1, 1)]
}

test "a route that can't be driven isn't divided" {
  index = Builder([Road { from: 1, to: 2 }]).finish()
  expect index.divide([], 1) fails :empty
  expect index.divide([0, 0], 1) fails :disconnected(1)
  expect index.divide([1], 1) fails :unknown_segment(0)
}

test "the pieces have their true counts, and no division has fewer" (seed: u32) {
  var rng = random.new(seed)
  world = random_world(edit rng)
  index = world.index()
  for _ in 0..3 {
    route = world.random_route(edit rng)
    min_passages = rng.between(1, 2 + world.trips.size / 4)
    pieces = index.divide(route, min_passages)
    expect pieces.size == plain.fewest_pieces(world.trips, route, min_passages)
    expect pieces.flat_map(part => route[part.start..part.end].list()) == route
    for part in pieces {
      expect part.count == plain.count(world.trips, route[part.start..part.end])
      expect part.is_thin == (part.count < min_passages)
      if part.end < route.size {
        expect plain.count(world.trips, route[part.start..part.end + 1]) < min_passages
      }
    }
  }
}
