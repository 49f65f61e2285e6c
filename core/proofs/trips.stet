// The steps by which adding a trip, and changing the streets, keep every trip as it was given.

part of trips

// The turns that some numbers stand for.
spec fn named(all: [Turn], numbers: [u32]) -> List<Turn> {
  numbers.map(number => all.get(number) else Turn { from: outside, to: outside })
}

// The turns of a trip, as far as position `end`, come after those of the trips before it.
proof fn turns_of_next_trip(ahead: [Segment], driven: [Segment], trip: [Segment], end: Size) {
  require ahead.size <= outside, is_log(ahead.size, driven), driven[driven.size - 1] == outside
  require 1 <= end <= trip.size, every segment in trip { segment < ahead.size }
  decreases end
  claim turns_of(ahead, driven + trip[..end])
    == turns_of(ahead, driven)
      + [Turn { from: outside, to: trip[0] }]
      + turns_before(ahead, trip, end).map(at => Turn { from: trip[at - 1], to: trip[at] })

  if end > 1 { turns_of_next_trip(ahead, driven, trip, end - 1) }
}

// How many breaks come before a segment.
spec fn mark(breaks_before: [u32], segment: Segment) -> Int {
  if segment == outside { 0 } else { Int(breaks_before.get(segment) else 0) }
}

// If the step straight on from this segment is a break, it's the next one listed.
spec fn is_listed(
  all: [Turn],
  old_ahead: [Segment],
  ahead: [Segment],
  breaks: [u32],
  breaks_before: [u32],
  segment: Int,
) -> Bool {
  require 0 <= segment < old_ahead.size <= outside, ahead.size == old_ahead.size

  (next, at) = (old_ahead[segment], mark(breaks_before, u32(segment)))
  next == outside
    or next == ahead[segment]
    or (at < breaks.size and names(all, breaks[at], Turn { from: u32(segment), to: next }))
}

spec fn lists_breaks(
  all: [Turn],
  old_ahead: [Segment],
  ahead: [Segment],
  breaks: [u32],
  breaks_before: [u32],
) -> Bool {
  old_ahead.size <= outside and ahead.size == old_ahead.size and every segment in 0..ahead.size {
    (next, at) = (old_ahead[segment], mark(breaks_before, u32(segment)))
    at <= breaks.size
      and is_listed(all, old_ahead, ahead, breaks, breaks_before, segment)
      and (next == outside or mark(breaks_before, next) == at + Int(next != ahead[segment]))
  }
}

spec fn are_rewrites(
  all: [Turn],
  ahead: [Segment],
  breaks_before: [u32],
  rewrites: [Rewrite],
) -> Bool {
  rewrites.size == all.size and every number, turn in all {
    rewrites[number].breaks_before_from == mark(breaks_before, turn.from)
      and rewrites[number].breaks_before_to == mark(breaks_before, turn.to)
      and rewrites[number].is_kept == is_stored(ahead, turn)
  }
}

spec fn rewrite_at(text: [u32], rewrites: [Rewrite], at: Int) -> Rewrite {
  nothing = Rewrite { breaks_before_from: 0, breaks_before_to: 0, is_kept: false }
  number = text.get(at) else return nothing
  rewrites.get(number) else nothing
}

// The breaks that a car drove just before the turn at `at`, and then that turn if it's kept.
spec fn replacement(text: [u32], rewrites: [Rewrite], breaks: [u32], at: Int) -> List<u32> {
  require 0 <= at < text.size

  rewrite = rewrite_at(text, rewrites, at)
  (start, end) = (rewrite_at(text, rewrites, at - 1).breaks_before_to, rewrite.breaks_before_from)
  (if start <= end <= breaks.size { breaks[start..end] } else { [] })
    + if rewrite.is_kept { [text[at]] } else { [] }
}

// What `text[start..end]` is rewritten as.
spec fn replaced(
  text: [u32],
  rewrites: [Rewrite],
  breaks: [u32],
  start: Int,
  end: Int,
) -> List<u32> {
  require 0 <= start <= end <= text.size
  decreases end - start

  if end == start { return [] }
  replaced(text, rewrites, breaks, start, end - 1) + replacement(text, rewrites, breaks, end - 1)
}

proof fn replaced_join(text: [u32], rewrites: [Rewrite], breaks: [u32], middle: Int, end: Int) {
  require 0 <= middle <= end <= text.size
  decreases end
  claim replaced(text, rewrites, breaks, 0, end)
    == replaced(text, rewrites, breaks, 0, middle) + replaced(text, rewrites, breaks, middle, end)

  if end > middle { replaced_join(text, rewrites, breaks, middle, end - 1) }
}

// For any start of the log, the new turns are the old ones rewritten, and then the breaks that the
// last car has driven since its last turn.
proof fn rewriting_keeps_trips(
  all: [Turn],
  old_ahead: [Segment],
  ahead: [Segment],
  breaks: [u32],
  breaks_before: [u32],
  rewrites: [Rewrite],
  text: [u32],
  driven: [Segment],
) {
  spec count = turns_of(old_ahead, driven).size

  require lists_breaks(all, old_ahead, ahead, breaks, breaks_before), is_log(ahead.size, driven)
  require are_rewrites(all, ahead, breaks_before, rewrites),
    every number in text { number < all.size }
  require count <= text.size, named(all, text[..count]) == turns_of(old_ahead, driven)
  decreases driven.size

  spec start = rewrite_at(text, rewrites, count - 1).breaks_before_to
  spec end = mark(breaks_before, driven[driven.size - 1])
  claim start <= end <= breaks.size
  claim every number in replaced(text, rewrites, breaks, 0, count) + breaks[start..end] {
    number < all.size
  }

  claim named(all, replaced(text, rewrites, breaks, 0, count) + breaks[start..end])
    == turns_of(ahead, driven)

  if driven.size == 1 { return }
  (earlier, step) =
    (driven[..driven.size - 1], Turn { from: driven[driven.size - 2], to: driven[driven.size - 1] })
  rewriting_keeps_trips(all, old_ahead, ahead, breaks, breaks_before, rewrites, text, earlier)

  if is_stored(old_ahead, step) {
    // The car has just turned, so it has driven no breaks since.
    prove start == end
  } else {
    prove is_listed(all, old_ahead, ahead, breaks, breaks_before, step.from)
  }
}

proof fn log_reads_back(streets: Streets, driven: [Segment]) {
  require streets.ahead.size <= outside, is_log(streets.ahead.size, driven)
  decreases driven.size

  spec found = read_back(streets, turns_of(streets.ahead, driven))
  spec (turned, last) = (found[found.size - 1], driven[driven.size - 1])
  claim turned == last
    or (turned < streets.ahead.size
      and last < streets.ahead.size
      and streets.places[turned] < streets.places[last])
  claim drive_on(streets, found, last) == driven

  if driven.size == 1 { return }
  earlier = driven[..driven.size - 1]
  log_reads_back(streets, earlier)
}
