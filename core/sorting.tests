import random
import ./network { Road, Segment }
import ./transform
import ./trips { Trips }

fn prepared(road_count: Size, added: [List<Segment>]) -> (Layout, List<u32>) {
  var trips = Trips(List.filled(road_count, Road { from: 0, to: 0 }))
  for trip in added { trips.add(trip) }
  counts = trips.review()
  (Layout(trips.streets, trips.turns.all, counts), trips.text)
}

// With a larger `symbol_bits`, a key holds fewer turns, as it would beside an enormous junction.
fn sort_by_district(
  layout: Layout,
  text: [u32],
  min_stretches: Int,
  symbol_bits: Int? = none,
) -> List<u32> {
  districts = layout.districts(min_stretches)
  var turns = text.list()
  var sorter = Sorter(layout, districts, edit turns)
  expect (copy sorter).into_turns(layout) == text
  if symbol_bits is some(bits) { sorter.symbol_bits = bits }
  List.filled_by(districts.size, home => sorter.sort(layout, home, districts[home])).flatten()
}

// Writes out each stretch's whole history, and expects the exits of each one to be together.
fn expect_in_order(layout: Layout, text: [u32], exits: [u32]) {
  var stretches = List<(List<u32>, u32)>(), history = List<u32>()
  for number in text {
    turn = layout.turns[number]
    if turn.is_start() {
      history.clear()
    } else {
      stretches.push((history, layout.exits.ranks[number]))
    }

    history.insert(0, layout.entries.ranks[number])
  }

  stretches.sort()
  expect exits.size == stretches.size
  var at = 0
  for alike in stretches.chunks_by(stretch => copy stretch.0) {
    found = exits[at..at + alike.size]
    expect found.sorted() == alike.map(stretch => stretch.1)
    expect found.chunks_by(exit => exit).size == Set.of(found).size
    at += alike.size
  }
}

test "both sorts order stretches by their whole history" (seed: u32) {
  var rng = random.new(seed), added = List<List<Segment>>()
  road_count = rng.between(1, 12)
  for _ in 0..rng.below(40) {
    // Trips copy parts of others, so that ties go on for more than one key.
    var trip = List.filled_by(rng.between(1, 3), _ => u32(rng.below(road_count)))
    if rng.choice(added) is some(other) {
      part = other[rng.below(other.size)..].last_items(25).list()
      trip = if rng.chance(0.3) { part + trip } else { trip + part + [u32(rng.below(road_count))] }
    }

    added.push(trip)
  }

  (layout, text) = prepared(road_count, added)
  expect_in_order(layout, text, sort_by_district(layout, text, rng.between(1, 100)))
  expect_in_order(layout, text, transform.sort_stretches(layout, text))

  // These leave a key room for three turns, two and one.
  for symbol_bits in [15, 21, 31] {
    expect_in_order(layout, text, sort_by_district(layout, text, 100, symbol_bits))
  }
}

test "a key that has no room for a turn is left to the other sort" {
  (layout, text) = prepared(2, [[0, 1, 1]])
  expect sort_by_district(layout, text, 1, 32) fails Unsuited {}
}

// Four turns of 12 bits and an index of 16 would leave no bit to say that a history goes on.
test "a district with many stretches leaves a key room for fewer turns" {
  var rng = random.new(4)
  through_hub = List.filled_by(7000, _ => {
    [u32(1 + rng.below(4000)), 0, u32(1 + rng.below(2)), 0, u32(1 + rng.below(2)), 0].list()
  })

  (layout, text) = prepared(4001, through_hub)
  var turns = copy text
  expect Sorter(layout, layout.districts(1 << 16), edit turns).symbol_bits == 12
  expect layout.stretch_count().bit_width() == 16
  expect_in_order(layout, text, sort_by_district(layout, text, 1 << 16))
}

test "histories that agree for very long are left to the other sort" {
  (layout, text) = prepared(1, [List.filled(500, u32(0))])
  expect sort_by_district(layout, text, 1) fails Unsuited {}
}
