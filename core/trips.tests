import random

// Reads the text back as segments.
fn Trips.list(self) -> List<List<Segment>> {
  var found = List<List<Segment>>(), trip = List<Segment>()
  for number in @text {
    turn = @turns.all[number]
    while trip.last() is some(last) and last != turn.from { trip.push(@streets.ahead[last]) }
    if turn.is_end() { found.push(trip.take()) } else { trip.push(turn.to) }
  }

  found
}

fn junction(road_count: Size) -> List<Road> { List.filled(road_count, Road { from: 0, to: 0 }) }

// Mostly steps by `stride`, so that trips with another stride want other streets.
fn wander(road_count: Int, stride: Int, size: Size, edit rng: random.Rng) -> List<Segment> {
  var at = rng.below(road_count)
  List.filled_by(size, _ => {
    at = if rng.chance(0.2) { rng.below(road_count) } else { (at + stride) % road_count }
    u32(at)
  })
}

fn times_taken(added: [List<Segment>], turn: Turn) -> Int {
  added.sum(trip => {
    steps = [outside] + trip + [outside]
    List
      .filled_by(trip.size + 1, at => Turn { from: steps[at], to: steps[at + 1] })
      .count(step => step == turn)
  })
}

test "trips and the counts of their turns outlast each change of streets" (seed: u32) {
  var rng = random.new(seed)
  roads = junction(rng.between(1, 9))
  var trips = Trips(roads), added = List<List<Segment>>()
  for stride in 1..4 {
    for _ in 0..rng.below(4 * stride) {
      trip = wander(roads.size, stride, rng.between(1, 12), edit rng)
      trips.add(trip)
      added.push(trip)
    }

    expect trips.review() == trips.turns.all.map(turn => u32(times_taken(added, turn)))
    expect trips.list() == added
    expect not trips.text.any(number => trips.streets.is_straight(trips.turns.all[number]))
  }
}

test "a text of several pages is reviewed as it grows" {
  var rng = random.new(1), trips = Trips(junction(7)), added = List<List<Segment>>()
  for stride in 1..3 {
    for _ in 0..100 * stride * stride {
      trip = wander(7, stride, 700, edit rng)
      trips.add(trip)
      added.push(trip)
    }

    expect trips.streets.ahead[0] == stride
  }

  _ = trips.review()
  expect trips.list() == added
}

test "the streets that suited earlier trips leave no trace" {
  // Each road stays a street of its own, but road 0 becomes a ring, and rings are laid last.
  var trips = Trips(junction(3))
  trips.add([0, 0])
  _ = trips.review()
  expect trips.streets.segments == [1, 2, 0]
}

test "a refused trip changes nothing, even if it starts as others did" {
  roads: List<Road> = [Road { from: 0, to: 1 }, Road { from: 1, to: 2 }, Road { from: 1, to: 0 }]
  var trips = Trips(roads)
  trips.add([0, 1])
  if each(false, true) { _ = trips.review() }

  before = copy trips
  expect trips.add([]) fails :empty
  expect trips.add([outside]) fails :unknown_segment(0)
  expect trips.add([0, 1, outside]) fails :unknown_segment(2)
  expect trips.add([0, 1, 0, 1]) fails :disconnected(2)
  expect trips.add([0, 2, 1, 3]) fails :disconnected(2)
  expect trips.text == before.text and trips.pending == before.pending
}
