// Joins segments into *streets*: chains along which most cars go straight on. They're learned from
// the traffic, and every segment is in exactly one. Any streets would give the same answers, but
// good ones leave a trip with few turns to store, sort and follow.

import ./network { Segment, outside }
import ./turns { Turn }

// A position within a street has to fit in seven bits, since `byte_for` in times/tally.stet keeps a
// flag in the same byte. README.md gives this number too, as the distance between cuts.
pub const max_street_size = 128

pub type Streets {
  // For each segment, the next in its street, or else `outside`.
  pub readonly ahead: List<Segment>,
  // All of the segments, street by street. A segment's position here is its *place*.
  pub readonly segments: List<Segment>,
  // For each segment, its place.
  pub readonly places: List<u32>,
  // Street n has the places from `bounds[n]` up to `bounds[n + 1]`.
  pub readonly bounds: List<u32>,
}
  // Streets are seldom made, so this is checked each time and not proved.
  where segments.size == ahead.size and places.size == ahead.size and every at in 0..ahead.size {
    segments[at] < ahead.size
      and places[segments[at]] == at
      and places[at] < ahead.size
      and segments[places[at]] == at
      and (ahead[at] == outside or (ahead[at] < ahead.size and places[ahead[at]] == places[at] + 1))
  }

// Streets that are still being laid.
type Draft {
  ahead: List<Segment>,
  segments: List<Segment> = [],
  places: List<u32>,
  bounds: List<u32> = [0],
}

// Joins two segments if the turn between them is the commonest way out of one and into the other.
// `counts` says how often each turn was taken.
pub fn Streets.new(segment_count: Size, turns: [Turn], counts: [u32]) -> Streets {
  claim result.ahead.size == segment_count

  // Each is a count and then a segment, so that ties don't depend on the order of the turns.
  var best_exits = List.filled(segment_count, u64(0))
  var best_entries = List.filled(segment_count, u64(0))
  for number, turn in turns {
    if turn.is_start() or turn.is_end() { continue }
    weight = u64(counts[number]) << 32
    best_exits[turn.from] = max(best_exits[turn.from], weight | u64(turn.to))
    best_entries[turn.to] = max(best_entries[turn.to], weight | u64(turn.from))
  }

  var ahead = List.filled(segment_count, outside), is_first = List.filled(segment_count, true)
  for segment, best in best_exits {
    next = u32.wrap(best)
    if best > 0 and u32.wrap(best_entries[next]) == segment {
      ahead[segment] = next
      is_first[next] = false
    }
  }

  var draft = Draft { ahead, places: List.filled(segment_count, outside) }
  for segment in 0..segment_count {
    if is_first[segment] { draft.lay(u32(segment)) }
  }

  // What's left is in rings.
  for segment in 0..segment_count {
    if draft.places[segment] == outside { draft.lay(u32(segment)) }
  }

  Streets {
    ahead: draft.ahead,
    segments: draft.segments,
    places: draft.places,
    bounds: draft.bounds,
  }
}

// Gives places to a chain of segments, and breaks it where it gets too long or meets itself.
fn Draft.lay(edit self, first: Segment) {
  var segment = first, size = 0
  loop {
    @places[segment] = u32(@segments.size)
    @segments.push(segment)
    size += 1

    next = @ahead[segment]
    is_last = next == outside or next == first
    if is_last or size == max_street_size {
      @ahead[segment] = outside
      @bounds.push(u32(@segments.size))
      size = 0
    }

    if is_last { return }
    segment = next
  }
}

pub fn Streets.is_straight(self, turn: Turn) -> Bool {
  not turn.is_start() and not turn.is_end() and @ahead[turn.from] == turn.to
}
