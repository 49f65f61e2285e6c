// The lists that lead from a route's passages to their times. The records narrow a route to a range
// of stretches, and these list the stretches of timed trips by their numbers, with where each one's
// seconds are. A passage's time is then the sum of the seconds that lead up to its last segment, so
// they can only be one car's. If one of those was left blank, the passage has no time.

part indexing, answering

import parallel
import ../layout { Layout }
import ../records { Records, Visits }
import ./collecting { TimedTrips }
import ./packed { Ascending, Cursor, Packed, Subset }
import ./storing { Seconds, lookahead }
import ./tally { Tally, byte_for }

// A timed stretch's *rank* is its position in order of number. Nothing here has an item for each
// road or each untimed stretch, so that a few timed trips take little memory in a large index.
pub type Times {
  numbers: Subset,
  reaches: Tally,
  // Where each stretch's last segment is among the seconds, in order of rank. Trips' seconds are in
  // the order of their first stretches, so those take a few bits each, and the others over twenty.
  first_lasts: Ascending,
  other_lasts: Packed,
  seconds: Seconds,
  has_blanks: Bool,
}
  claim @has_blanks or @seconds.has_times(0, @seconds.size())

pub fn Times.size_in_bytes(self) -> Int {
  @numbers.size_in_bytes()
    + @reaches.size_in_bytes()
    + @first_lasts.size_in_bytes()
    + @other_lasts.size_in_bytes()
    + @seconds.size_in_bytes()
}
