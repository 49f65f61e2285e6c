// A set of numbers that's stored as runs, and can count those below any limit without being
// unpacked.
//
// Each run is one little-endian word, of the same 1 to 8 bytes. Its low bits are the run's first
// number, and its high bits are how many numbers it and the runs before it have.

// A word is read by one 8-byte load, so this many bytes of anything have to follow the last set.
pub const padding = 8

// The numbers from `start` up to `start + length`.
pub data Run { start: u32, length: u32 }

// The bytes in a word, less one, in the low three bits, and the bits in a start, less one, above
// them.
pub type Shape = u8

inline fn word_size(shape: Shape) -> Int { Int(shape & 7) + 1 }
inline fn start_bits(shape: Shape) -> Int { Int(shape >> 3) + 1 }

// Appends the runs, with `base` taken off each start. They have to be in order, and not overlap.
pub fn write(edit out: List<u8>, runs: [Run], base: u32) -> Shape {
  require runs.size > 0

  bits = max(1, (runs[runs.size - 1].start - base).bit_width())
  size = (bits + u32(runs.sum(run => Int(run.length))).bit_width()).ceil_div(8)

  var at = out.size, total: u32 = 0
  out.grow_by(runs.size * size + padding, 0)
  for run in runs {
    total += run.length
    out.store_le64(at, (u64(total) << bits) | u64(run.start - base))
    at += size
  }

  out.truncate(at)
  u8((bits - 1) * 8 + size - 1)
}

// A view of what `write` wrote, which is `bytes[start..end]`.
pub data Runs { bytes: [u8], start: Size, end: Size, shape: Shape }

// Returns how many of the numbers are below `low`, and how many are below `high`.
pub inline fn Runs.ranks(self, low: Int, high: Int) -> (Int, Int) {
  size = word_size(@shape)

  // The two searches are made side by side, with no branch but the loop's.
  var below_low = Int(@start), below_high = Int(@start), candidates = (@end - @start) / size
  while candidates > 1 {
    half = candidates >> 1
    below_low += half * size * Int(@start_at(below_low + half * size) < low)
    below_high += half * size * Int(@start_at(below_high + half * size) < high)
    candidates -= half
  }

  (@rank_in(below_low, low), @rank_in(below_high, high))
}

// `at` is the last run that starts below `limit`, or else the first run.
inline fn Runs.rank_in(self, at: Int, limit: Int) -> Int {
  before = @total_at(max(@start, at - word_size(@shape))) * Int(at > @start)
  min(@total_at(at), before + max(0, limit - @start_at(at)))
}

inline fn Runs.start_at(self, at: Int) -> Int {
  Int(@bytes.load_le64(at) & ((u64(1) << start_bits(@shape)) - 1))
}

inline fn Runs.total_at(self, at: Int) -> Int {
  word = @bytes.load_le64(at) & (u64.max_value() >> (64 - 8 * word_size(@shape)))
  Int(word >> start_bits(@shape))
}
