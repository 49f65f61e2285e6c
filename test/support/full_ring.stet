// Laps of a ring that fill an index to its very last place, for test/capacity.stet and
// slow/capacity.stet.

import tripindex { Segment }

pub const road_count = 1000

// The README's limit is written out, so that the scripts don't follow a slip in `capacity`.
const room = (1 << 32) - 1 - road_count

// Every trip starts at road 0. The long ones leave room for exactly one shorter one.
pub const long_size = 1000 * road_count
pub const long_count = room / (long_size + 1)
pub const last_size = room % (long_size + 1) - 1

// Drives `size` segments from road `first` on.
pub fn laps(first: Int, size: Size) -> List<Segment> {
  List.filled_by(size, at => u32((first + at) % road_count))
}
