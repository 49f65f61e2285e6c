// The lists that lead from a route's passages to their times. The records narrow a route to a range
// of stretches, and these list the stretches of timed trips by their numbers, with where each one's
// seconds are. A passage's time is then the sum of the seconds that lead up to its last segment, so
// they can only be one car's. If one of those was left blank, the passage has no time.
//
// The *end* of a stretch or a passage is the position among the seconds just after its last
// segment.

part indexing, answering

import parallel
import ../layout { Layout }
import ../records { Records, Visits }
import ./collecting { TimedTrips }
import ./packed { Ascending, Cursor, Packed, Subset }
import ./storing { Seconds, lookahead }
import ./tally { Found, Tally, byte_for }

// A timed stretch's *rank* is its position in order of number. Nothing here has an item for each
// road or each untimed stretch, so that a few timed trips take little memory in a large index.
pub type Times {
  numbers: Subset,
  reaches: Tally,
  stretch_ends: StretchEnds,
  seconds: Seconds,
  has_blanks: Bool,
}
  claim @has_blanks or @seconds.has_no_blank(0, @seconds.size())

pub fn Times.size_in_bytes(self) -> Int {
  @numbers.size_in_bytes()
    + @reaches.size_in_bytes()
    + @stretch_ends.size_in_bytes()
    + @seconds.size_in_bytes()
}

// Each stretch's end, in order of rank. Trips' seconds are in the order of their first stretches,
// so those stretches' ends ascend and take a few bits each, and the later ones' take over twenty.
type StretchEnds { of_first: Ascending, of_later: Packed }

// No end is 0, so one less than each is stored, which can save a bit.
fn StretchEnds.new(stretches: [Stretch], last_end: u32) -> StretchEnds {
  StretchEnds {
    of_first: Ascending(stored_ends(stretches, true), last_end - 1),
    of_later: Packed(stored_ends(stretches, false), last_end - 1),
  }
}

fn stored_ends(stretches: [Stretch], are_first: Bool) -> List<u32> {
  stretches.filter_map(stretch => {
    if stretch.is_first == are_first { stretch.end - 1 } else { none }
  })
}

// One cursor has to be given its stretches in order.
inline fn StretchEnds.read(self, edit cursor: Cursor, stretch: Found) -> Int {
  Found { is_first, index, .. } = stretch
  Int(if is_first { @of_first.read(edit cursor, index) } else { @of_later.get(index) }) + 1
}

fn StretchEnds.size_in_bytes(self) -> Int { @of_first.size_in_bytes() + @of_later.size_in_bytes() }
