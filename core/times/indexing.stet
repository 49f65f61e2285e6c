// Builds the lists when a builder is finished, by following each timed trip through the records.
//
// The records don't follow single cars, since stretches with the same whole history may be in any
// order. But no route tells those apart, so here the timed ones take the first of their numbers.

part of lists

// The turns of the timed trips, without the untimed ones between them.
pub fn timed_text(layout: Layout, text: [u32], timed: TimedTrips) -> List<u32> {
  var found = List<u32>(), trip: u32 = 0, wanted = timed.all[..]
  for number in text {
    next = wanted.first() else break
    if trip == next.number { found.push(number) }
    if layout.turns[number].is_end() {
      if trip == next.number { wanted = wanted[1..] }
      trip += 1
    }
  }

  found
}

// A timed trip's first entry, and the ranges that it has in the text and in the builder's seconds.
data Trip { entry: u32, turns: (u32, u32), seconds: (u32, u32) }

data Stretch { number: u32 = 0, end: u32 = 0, reach: u8 = 0, is_first: Bool = false }

// `text` is what `timed_text` returned.
pub fn Times.new(layout: Layout, records: Records, text: [u32], take timed: TimedTrips) -> Times {
  trips = sorted_trips(layout, text, timed)
  (stretches, seconds) = parallel.both_complete(
    () => sorted_stretches(layout, records, text, trips),
    () => timed.seconds.reordered(trips.map(trip => trip.seconds)),
  )

  (stretch_ends, (numbers, reaches)) = parallel.both_complete(
    () => StretchEnds(stretches, u32(seconds.size())),
    () => {
      bytes = stretches.map(stretch => byte_for(stretch.reach, stretch.is_first))
      (Subset(distinct_numbers(stretches), layout.stretch_count()), Tally(bytes))
    },
  )

  has_blanks = seconds.has_blank(0, seconds.size())
  Times { numbers, reaches, stretch_ends, seconds, has_blanks }
}

// In the order of their first stretches.
fn sorted_trips(layout: Layout, text: [u32], timed: TimedTrips) -> List<Trip> {
  var end = 0
  var trips = List.filled_by(timed.all.size, number => {
    start = end
    while not layout.turns[text[end]].is_end() { end += 1 }
    end += 1
    Trip {
      entry: layout.entries.ranks[text[start]],
      turns: (u32(start), u32(end)),
      seconds: (
        timed.all[number].first,
        timed.all.get(number + 1)?.first else u32(timed.seconds.size()),
      ),
    }
  })

  parallel.sort_by_int(edit trips, trip => Int(trip.entry))
  trips
}

// In order of number, with the trips' seconds laid end to end. The sort is stable, so first
// stretches stay in the order of their trips.
fn sorted_stretches(layout: Layout, records: Records, text: [u32], trips: [Trip]) -> List<Stretch> {
  // A trip has one more turn than it has stretches.
  var bounds: List<Int> = [0], firsts: List<u32> = [0]
  for at, trip in trips {
    bounds.push(bounds[at] + (trip.turns.1 - trip.turns.0) - 1)
    firsts.push(firsts[at] + (trip.seconds.1 - trip.seconds.0))
  }

  var stretches = List.filled(bounds[trips.size], Stretch {})
  parallel.parts(edit stretches, bounds, (at, edit own) => {
    trace_trip(layout, records, text[trips[at].turns.0..trips[at].turns.1], firsts[at], edit own)
  })

  parallel.sort_by_int(edit stretches, stretch => Int(stretch.number))
  stretches
}

// Stretches with the same whole history were all traced to the first of their numbers.
fn distinct_numbers(stretches: [Stretch]) -> List<u32> {
  var numbers = stretches.map(stretch => stretch.number)
  for rank in 1..numbers.size { numbers[rank] = max(numbers[rank], numbers[rank - 1] + 1) }
  numbers
}

// Follows a trip's turns through the records, to find its stretches. Its seconds start at `first`.
simd fn trace_trip(
  layout: Layout,
  records: Records,
  turns: [u32],
  first: u32,
  edit stretches: [Stretch],
) {
  var number = layout.firsts[layout.entries.ranks[turns[0]]], end = first
  for at, edit stretch in stretches {
    (entry, exit) = (layout.turns[turns[at]], layout.turns[turns[at + 1]])
    reach = records.position(exit.from)
    end += u32(reach - records.position(entry.to)) + 1
    stretch = Stretch { number, end, reach, is_first: at == 0 }
    if not exit.is_end() {
      number = records.first_after_turn(number, exit.from, exit.to)
    }
  }
}
