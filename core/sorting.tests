import random
import ./network { Road, Segment }
import ./transform
import ./trips { Trips }

fn prepared(road_count: Size, added: [List<Segment>]) -> (Layout, List<u32>) {
  var trips = Trips(List.filled(road_count, Road { from: 0, to: 0 }))
  for trip in added { trips.add(trip) }
  counts = trips.review()
  (Layout(trips.streets, trips.turns.all, counts), trips.text)
}

fn sort_by_district(layout: Layout, text: [u32], min_stretches: Int) -> List<u32> {
  districts = layout.districts(min_stretches)
  var turns = text.list()
  sorter = Sorter(layout, districts, edit turns)
  expect (copy sorter).into_turns(layout) == text
  List.filled_by(districts.size, home => sorter.sort(layout, home, districts[home])).flatten()
}

// Writes out each stretch's whole history, and expects the exits of each one to be together.
fn expect_in_order(layout: Layout, text: [u32], exits: [u32]) {
  var stretches = List<(List<u32>, u32)>(), history = List<u32>()
  for number in text {
    turn = layout.turns[number]
    if turn.is_start() {
      history.clear()
    } else {
      stretches.push((history, layout.exits.ranks[number]))
    }

    history.insert(0, layout.entries.ranks[number])
  }

  stretches.sort()
  expect exits.size == stretches.size
  var at = 0
  for alike in stretches.chunks_by(stretch => copy stretch.0) {
    found = exits[at..at + alike.size]
    expect found.sorted() == alike.map(stretch => stretch.1)
    expect found.chunks_by(exit => exit).size == Set.of(found).size
    at += alike.size
  }
}

test "both sorts order stretches by their whole history" (seed: u32) {
  var rng = random.new(seed), added = List<List<Segment>>()
  road_count = rng.between(1, 12)
  for _ in 0..rng.below(40) {
    // Trips copy parts of others, so that ties go on for more than one key.
    var trip = List.filled_by(rng.between(1, 3), _ => u32(rng.below(road_count)))
    if rng.choice(added) is some(other) {
      part = other[rng.below(other.size)..].last_items(25).list()
      trip = if rng.chance(0.3) { part + trip } else { trip + part + [u32(rng.below(road_count))] }
    }

    added.push(trip)
  }

  (layout, text) = prepared(road_count, added)
  expect_in_order(layout, text, sort_by_district(layout, text, rng.between(1, 100)))
  expect_in_order(layout, text, transform.sort_stretches(layout, text))
}

test "histories that agree for very long are left to the other sort" {
  (layout, text) = prepared(1, [List.filled(500, u32(0))])
  expect sort_by_district(layout, text, 1) fails Unsuited {}
}
