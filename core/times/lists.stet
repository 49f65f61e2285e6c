// Finds the times of a route's passages. The records narrow a route to a range of stretches, and
// this lists the stretches of timed trips by their numbers, with where each one's seconds are. A
// passage's time is then the sum of the seconds that lead up to its last segment, so they can only
// be one car's. If one of those was left blank, the passage has no time.
//
// The records don't follow single cars, since stretches with the same whole history may be in any
// order. But no route tells those apart, so here the timed ones take the first of their numbers.

import parallel
import ../layout { Layout }
import ../records { Records, Visits }
import ./collecting { TimedTrips }
import ./packed { Ascending, Cursor, Packed, Subset }
import ./storing { Seconds, lookahead }
import ./tally { Tally, byte_for }

// How many stretches are read before a count first looks at whether it has enough.
const first_batch = 256

// A timed stretch's *rank* is its position in order of number. Nothing here has an item for each
// road or each untimed stretch, so that a few timed trips take little memory in a large index.
pub type Times {
  numbers: Subset,
  reaches: Tally,
  // Where each stretch's last segment is among the seconds, in order of rank. Trips' seconds are in
  // the order of their first stretches, so those take a few bits each, and the others over twenty.
  first_lasts: Ascending,
  other_lasts: Packed,
  seconds: Seconds,
  has_blanks: Bool,
}
  claim @has_blanks or @seconds.has_times(0, @seconds.size())

pub fn Times.size_in_bytes(self) -> Int {
  @numbers.size_in_bytes()
    + @reaches.size_in_bytes()
    + @first_lasts.size_in_bytes()
    + @other_lasts.size_in_bytes()
    + @seconds.size_in_bytes()
}

// The turns of the timed trips, without the untimed ones between them.
pub fn timed_text(layout: Layout, text: [u32], timed: TimedTrips) -> List<u32> {
  var found = List<u32>(), trip: u32 = 0, wanted = timed.all[..]
  for number in text {
    next = wanted.first() else break
    if trip == next.number { found.push(number) }
    if layout.turns[number].is_end() {
      if trip == next.number { wanted = wanted[1..] }
      trip += 1
    }
  }

  found
}

// A timed trip's first entry, and the ranges that it has in the text and in the builder's seconds.
data Trip { entry: u32, turns: (u32, u32), seconds: (u32, u32) }

data Stretch { number: u32 = 0, last: u32 = 0, reach: u8 = 0, is_first: Bool = false }

// `text` is what `timed_text` returned.
pub fn Times.new(layout: Layout, records: Records, text: [u32], take timed: TimedTrips) -> Times {
  trips = sorted_trips(layout, text, timed)
  (stretches, seconds) = parallel.both_complete(
    () => sorted_stretches(layout, records, text, trips),
    () => timed.seconds.reordered(trips.map(trip => trip.seconds)),
  )

  most = u32(seconds.size() - 1)
  ((first_lasts, other_lasts), (numbers, reaches)) = parallel.both_complete(
    () => (Ascending(lasts(stretches, true), most), Packed(lasts(stretches, false), most)),
    () => {
      bytes = stretches.map(stretch => byte_for(stretch.reach, stretch.is_first))
      (Subset(distinct_numbers(stretches), layout.stretch_count()), Tally(bytes))
    },
  )

  has_blanks = not seconds.is_clear(0, seconds.size())
  Times { numbers, reaches, first_lasts, other_lasts, seconds, has_blanks }
}

// In the order of their first stretches.
fn sorted_trips(layout: Layout, text: [u32], timed: TimedTrips) -> List<Trip> {
  var end = 0
  var trips = List.filled_by(timed.all.size, number => {
    start = end
    while not layout.turns[text[end]].is_end() { end += 1 }
    end += 1
    Trip {
      entry: layout.entries.ranks[text[start]],
      turns: (u32(start), u32(end)),
      seconds: (
        timed.all[number].first,
        timed.all.get(number + 1)?.first else u32(timed.seconds.size()),
      ),
    }
  })

  parallel.sort_by_int(edit trips, trip => Int(trip.entry))
  trips
}

// In order of number, with the trips' seconds laid end to end. The sort is stable, so first
// stretches stay in the order of their trips.
fn sorted_stretches(layout: Layout, records: Records, text: [u32], trips: [Trip]) -> List<Stretch> {
  // A trip has one more turn than it has stretches.
  var bounds: List<Int> = [0], firsts: List<u32> = [0]
  for at, trip in trips {
    bounds.push(bounds[at] + (trip.turns.1 - trip.turns.0) - 1)
    firsts.push(firsts[at] + (trip.seconds.1 - trip.seconds.0))
  }

  var stretches = List.filled(bounds[trips.size], Stretch {})
  parallel.parts(edit stretches, bounds, (at, edit own) => {
    trace_trip(layout, records, text[trips[at].turns.0..trips[at].turns.1], firsts[at], edit own)
  })

  parallel.sort_by_int(edit stretches, stretch => Int(stretch.number))
  stretches
}

fn lasts(stretches: [Stretch], are_first: Bool) -> List<u32> {
  stretches.filter_map(stretch => if stretch.is_first == are_first { stretch.last } else { none })
}

// Stretches with the same whole history were all traced to the first of their numbers.
fn distinct_numbers(stretches: [Stretch]) -> List<u32> {
  var numbers = stretches.map(stretch => stretch.number)
  for rank in 1..numbers.size { numbers[rank] = max(numbers[rank], numbers[rank - 1] + 1) }
  numbers
}

// Follows a trip's turns through the records, to find its stretches. Its seconds start at `first`.
simd fn trace_trip(
  layout: Layout,
  records: Records,
  turns: [u32],
  first: u32,
  edit stretches: [Stretch],
) {
  var number = layout.firsts[layout.entries.ranks[turns[0]]], end = first
  for at, edit stretch in stretches {
    (entry, exit) = (layout.turns[turns[at]], layout.turns[turns[at + 1]])
    reach = records.position(exit.from)
    end += u32(reach - records.position(entry.to)) + 1
    stretch = Stretch { number, last: end - 1, reach, is_first: at == 0 }
    if not exit.is_end() {
      number = records.first_after_turn(number, exit.from, exit.to)
    }
  }
}

// The timed stretches with ranks from `start` up to `end` that reach a position in their street.
data Candidates { start: u32, end: u32, position: u8 }

// Each batch is larger than all of those before it, so there are few.
fn Candidates.batch_from(self, start: u32) -> Candidates {
  Candidates { ..self, start, end: u32(min(2 * Int(start) - @start + first_batch, @end)) }
}

fn Times.candidates(self, records: Records, visits: Visits) -> Candidates {
  if visits.count == 0 { return Candidates { start: 0, end: 0, position: 0 } }

  // The visits of a route that has no turn start at 0, which takes in the earlier streets.
  start = max(visits.start, records.first_in_street(visits.segment))
  Candidates {
    start: @numbers.rank(start),
    end: @numbers.rank(visits.end),
    position: records.position(visits.segment),
  }
}

fn Times.count_among(self, candidates: Candidates) -> Size {
  @reaches.count(candidates.start, candidates.end, candidates.position)
}

// How many of the visits are timed on all of the `route_size` segments that ended with them. With
// blanks they have to be read, so the count may stop short once it has reached `enough`.
pub fn Times.count_until(
  self,
  records: Records,
  visits: Visits,
  route_size: Size,
  enough: Int,
) -> Size {
  spec full = @full_count(records, visits, route_size)
  claim min(enough, full) <= result <= full

  all = @candidates(records, visits)
  if not @has_blanks { return @count_among(all) }

  var count: Size = 0, start = all.start
  while start < all.end and count < enough {
    invariant all.start <= start and count + @count_from(all, start, route_size) == full
    decreases all.end - start

    batch = all.batch_from(start)
    count += @timed_ends(batch, route_size).size
    start = batch.end
  }

  count
}

// What `count_until` gives if it doesn't stop short.
pub spec fn Times.full_count(self, records: Records, visits: Visits, route_size: Size) -> Int {
  if @candidates(records, visits) returns all {
    if @has_blanks { return @count_from(all, all.start, route_size) }
    if @count_among(all) returns count { return count }
  }

  0
}

spec fn Times.count_from(self, all: Candidates, start: u32, route_size: Size) -> Int {
  decreases all.end - start
  claim result >= 0

  if not (all.start <= start < all.end) { return 0 }
  batch = all.batch_from(start)
  rest = @count_from(all, batch.end, route_size)
  if @timed_ends(batch, route_size) returns ends { return ends.size + rest }
  rest
}

// For each timed visit, the time of the `route_size` segments that ended with it, in no order.
pub simd fn Times.list(self, records: Records, visits: Visits, route_size: Size) -> List<Int> {
  ends = @timed_ends(@candidates(records, visits), route_size)
  List.filled_by(ends.size, at => {
    if ends.get(at + lookahead) is some(later) { @seconds.prefetch_sum(later - route_size, later) }
    @seconds.between(ends[at] - route_size, ends[at])
  })
}

// Those of the `ends` whose last `route_size` seconds have no blank.
simd fn Times.timed_ends(self, candidates: Candidates, route_size: Size) -> List<Int> {
  // No time is made up from a blank, and no passage is lost to a blank that's outside it.
  claim every end in result { @seconds.has_times(end - route_size, end) }
  claim every end in @ends(candidates) {
    if @seconds.has_times(end - route_size, end) { result.has(end) }
  }

  var ends = @ends(candidates)
  if not @has_blanks { return ends }
  var kept = 0
  for at in 0..ends.size {
    if ends.get(at + lookahead) is some(later) {
      @seconds.prefetch_search(later - route_size, later)
    }

    end = ends[at]
    ends[kept] = end
    kept += Int(@seconds.is_clear(end - route_size, end))
  }

  ends.truncate(kept)
  ends
}

// For each candidate that reaches the position, where its seconds up to and including that one end.
inline fn Times.ends(self, candidates: Candidates) -> List<Int> {
  Candidates { start, end, position } = candidates
  var found = List<Int>(), cursor = Cursor()
  @reaches.each(start, end, position, (tally.Found { reach, is_first, index }) => {
    last = if is_first { @first_lasts.read(edit cursor, index) } else { @other_lasts.get(index) }
    found.push(Int(last) - (reach - position) + 1)
  })

  found
}
