// A set of numbers that's stored as runs, and can count those below any limit without being
// unpacked. The bytes are laid out as follows.
//
//     starts      each run's first number, as a little-endian u16, or a u32 if the set is *wide*
//     excesses    before each run, and after the last, how many more numbers than runs there have
//                 been. Most runs are one number, so these are packed into a few bits each.

import masks

// How many starts are compared at once.
const window = 32

// Bytes are read a window at a time, so this many of anything have to follow the last set.
pub const padding = 2 * window

// A place among an index's bytes. At its capacity, an index takes less than a third of this range.
pub type Offset = Int where 0 <= it < 1 << 40

// The numbers from `start` up to `start + length`.
pub data Run { start: u32, length: u32 }

// The bits in an excess, plus `wide` if the set is.
pub type Shape = u8

const wide: u8 = 64

// Appends the runs, with `base` taken off each start. They have to be in order, and not overlap.
pub inline fn write(edit out: List<u8>, runs: [Run], base: u32) -> Shape {
  require runs.size > 0

  last = runs[runs.size - 1]
  is_wide = last.start - base + Int(last.length) > 0xffff
  if is_wide {
    out.put_le32s(runs, run => run.start - base)
  } else {
    out.put_le16s(runs, run => u16(run.start - base))
  }

  bits = u32(runs.sum(run => Int(run.length)) - runs.size).bit_width()
  var at = out.size, pending: u64 = 0, pending_bits = bits, excess: u32 = 0
  end = at + ((runs.size + 1) * bits).ceil_div(8)
  out.grow_to(end + 8, 0)
  for run in runs {
    at += pending_bits >> 3
    pending >>= pending_bits & 56
    pending_bits &= 7

    excess += run.length - 1
    pending |= u64(excess) << pending_bits
    pending_bits += bits
    out.store_le64(at, pending)
  }

  out.truncate(end)
  u8(bits) | if is_wide { wide } else { 0 }
}

// Returns how many of a set's numbers are below `low`, and how many are below `high`. `bytes`
// starts with the `size` bytes that `write` wrote, and goes on past them.
pub inline fn ranks(bytes: [u8], size: Offset, shape: Shape, low: u32, high: u32) -> (Int, Int) {
  if shape >= wide {
    return (wide_rank(bytes, size, shape, low), wide_rank(bytes, size, shape, high))
  }

  bits = Int(shape)
  count = u32(8 * size - bits) / u32(16 + bits)
  low_limit = u16(min(low, 0xffff))
  high_limit = u16(min(high, 0xffff))

  // The two searches are made side by side, until each is down to one window.
  var from_low: u32 = 0, from_high: u32 = 0, candidates = count
  while candidates > window {
    half = candidates >> 1
    from_low += half * u32(bytes.load_le16(2 * Int(from_low + half)) < low_limit)
    from_high += half * u32(bytes.load_le16(2 * Int(from_high + half)) < high_limit)
    candidates -= half
  }

  (
    narrow_rank(bytes, count, bits, from_low, candidates, low_limit),
    narrow_rank(bytes, count, bits, from_high, candidates, high_limit),
  )
}

inline fn narrow_rank(
  bytes: [u8],
  count: u32,
  bits: Int,
  from: u32,
  candidates: u32,
  limit: u16,
) -> Int {
  starts = bytes[2 * Int(from)..2 * Int(from) + 2 * window]
  below = masks.bitmask_x32(k => starts.load_le16(2 * k) < limit)
  found = (u64(below) & ((u64(1) << candidates) - 1)).count_ones()
  last = max(found, 1) - 1
  rank_in(bytes, 16 * Int(count), bits, from + last, Int(limit) - starts.load_le16(2 * last))
}

fn wide_rank(bytes: [u8], size: Offset, shape: Shape, limit: u32) -> Int {
  bits = Int(shape & (wide - 1))
  count = (8 * size - bits) / (32 + bits)
  var last = 0, candidates = count
  while candidates > 1 {
    half = candidates >> 1
    last += half * Int(bytes.load_le32(4 * (last + half)) < limit)
    candidates -= half
  }

  rank_in(bytes, 32 * count, bits, last, Int(limit) - bytes.load_le32(4 * last))
}

// `run` is the last run that starts below the limit, or else the first, and the limit is `beyond`
// its start. The excesses begin at `first_bit`.
inline fn rank_in(bytes: [u8], first_bit: Int, bits: Int, run: Int, beyond: Int) -> Int {
  at = first_bit + run * bits
  before = bits_at(bytes, at, bits)
  run + min(bits_at(bytes, at + bits, bits) + 1, before + max(0, beyond))
}

inline fn bits_at(bytes: [u8], at: Int, bits: Int) -> Int {
  Int((bytes.load_le64(at >> 3) >> (at & 7)) & ((u64(1) << bits) - 1))
}
