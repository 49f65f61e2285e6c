// Answers from the lists: how many of a route's passages are timed, and what their times are.

part of lists

// How many stretches are read before a count first looks at whether it has enough.
const first_batch = 256

// The timed stretches with ranks from `start` up to `end` that reach a position in their street.
data Candidates { start: u32, end: u32, position: u8 }

// Each batch is larger than all of those before it, so there are few.
fn Candidates.batch_from(self, start: u32) -> Candidates {
  Candidates { ..self, start, end: u32(min(2 * Int(start) - @start + first_batch, @end)) }
}

fn Times.candidates(self, records: Records, visits: Visits) -> Candidates {
  if visits.count == 0 { return Candidates { start: 0, end: 0, position: 0 } }

  // The visits of a route that has no turn start at 0, which takes in the earlier streets.
  start = max(visits.start, records.first_in_street(visits.segment))
  Candidates {
    start: @numbers.rank(start),
    end: @numbers.rank(visits.end),
    position: records.position(visits.segment),
  }
}

fn Times.count_among(self, candidates: Candidates) -> Size {
  @reaches.count(candidates.start, candidates.end, candidates.position)
}

// How many of the visits are timed on all of the `route_size` segments that ended with them. With
// blanks they have to be read, so the count may stop short once it has reached `enough`.
pub fn Times.count_until(
  self,
  records: Records,
  visits: Visits,
  route_size: Size,
  enough: Int,
) -> Size {
  spec full = @full_count(records, visits, route_size)
  claim min(enough, full) <= result <= full

  all = @candidates(records, visits)
  if not @has_blanks { return @count_among(all) }

  var count: Size = 0, start = all.start
  while start < all.end and count < enough {
    invariant all.start <= start and count + @count_from(all, start, route_size) == full
    decreases all.end - start

    batch = all.batch_from(start)
    count += @timed_passage_ends(batch, route_size).size
    start = batch.end
  }

  count
}

// What `count_until` gives if it doesn't stop short.
pub spec fn Times.full_count(self, records: Records, visits: Visits, route_size: Size) -> Int {
  if @candidates(records, visits) returns all {
    if @has_blanks { return @count_from(all, all.start, route_size) }
    if @count_among(all) returns count { return count }
  }

  0
}

spec fn Times.count_from(self, all: Candidates, start: u32, route_size: Size) -> Int {
  decreases all.end - start
  claim result >= 0

  if not (all.start <= start < all.end) { return 0 }
  batch = all.batch_from(start)
  rest = @count_from(all, batch.end, route_size)
  if @timed_passage_ends(batch, route_size) returns ends { return ends.size + rest }
  rest
}

// For each timed visit, the time of the `route_size` segments that ended with it, in no order.
pub simd fn Times.list(self, records: Records, visits: Visits, route_size: Size) -> List<Int> {
  ends = @timed_passage_ends(@candidates(records, visits), route_size)
  List.filled_by(ends.size, at => {
    if ends.get(at + lookahead) is some(later) { @seconds.prefetch_sum(later - route_size, later) }
    @seconds.between(ends[at] - route_size, ends[at])
  })
}

// Those of the `passage_ends` that have no blank in the `route_size` seconds before them.
simd fn Times.timed_passage_ends(self, candidates: Candidates, route_size: Size) -> List<Int> {
  // No time is made up from a blank, and no passage is lost to a blank that's outside it.
  claim every end in result { @seconds.has_no_blank(end - route_size, end) }
  claim every end in @passage_ends(candidates) {
    if @seconds.has_no_blank(end - route_size, end) { result.has(end) }
  }

  var ends = @passage_ends(candidates)
  if not @has_blanks { return ends }
  var kept = 0
  for at in 0..ends.size {
    if ends.get(at + lookahead) is some(later) {
      @seconds.prefetch_search(later - route_size, later)
    }

    end = ends[at]
    ends[kept] = end
    kept += Int(not @seconds.has_blank(end - route_size, end))
  }

  ends.truncate(kept)
  ends
}

// The end of the passage in each candidate that reaches the position. The stretch's own end is
// later by as many segments as it drove on.
inline fn Times.passage_ends(self, candidates: Candidates) -> List<Int> {
  Candidates { start, end, position } = candidates
  var ends = List<Int>(), cursor = Cursor()
  @reaches.each(start, end, position, stretch => {
    ends.push(@stretch_ends.read(edit cursor, stretch) - (stretch.reach - position))
  })

  ends
}
