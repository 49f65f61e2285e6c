// A set of numbers that's stored as runs, and can count those below any limit without being
// unpacked. The bytes are laid out as follows.
//
//     starts      each run's first number, as a little-endian u16, or a u32 if the set is *wide*
//     excesses    before each run, and after the last, how many more numbers than runs there have
//                 been. Most runs are one number, so these are packed into a few bits each.

part proofs/runs

import masks

// How many starts are compared at once.
const window = 32

// Bytes are read a window at a time, so this many of anything have to follow the last set.
pub const padding = 2 * window

// A place among an index's bytes. At its capacity, an index takes less than a third of this range.
pub type Offset = Int where 0 <= it < 1 << 40

// The numbers from `start` up to `start + length`.
pub data Run { start: u32, length: u32 }

// The bits in an excess, plus `wide` if the set is.
pub type Shape = u8

const wide: u8 = 64

// The runs that a set was written from, and what was taken off each start.
pub spec data Source { runs: List<Run> = [], base: Int = 0 }

pub spec fn Source.is_in_order(self) -> Bool {
  @runs.size > 0 and every k, run in @runs {
    run.length > 0
      and run.start >= @base
      and every j in 0..k { @runs[j].start + @runs[j].length <= run.start }
  }
}

// How many of the set's numbers are below a limit.
pub spec fn Source.rank(self, limit: Int) -> Int { @runs.sum(run => run.below(limit + @base)) }

spec fn Run.below(self, limit: Int) -> Int { min(max(limit - @start, 0), @length) }

// The bytes start with the set, which takes `size` of them.
pub spec fn holds(bytes: [u8], size: Int, shape: Shape, source: Source) -> Bool {
  (count, width, bits) = (source.runs.size, if shape >= wide { 4 } else { 2 }, Int(shape % wide))
  source.is_in_order()
    and shape < 2 * wide
    and size == width * count + ((count + 1) * bits + 7) / 8
    and has_starts(bytes, width, source)
    and has_excesses(bytes, 8 * width * count, bits, source.runs, count)
}

// Appends the runs, with `base` taken off each start. They have to be in order, and not overlap.
pub inline fn write(edit out: List<u8>, runs: [Run], base: u32) -> Shape {
  require runs.size > 0
  spec first = (old out).size
  spec source = Source { runs, base }
  claim (old out).is_prefix_of(out)
  claim if source.is_in_order() { holds(out[first..], out.size - first, result, source) }

  last = runs[runs.size - 1]
  is_wide = last.start - base + Int(last.length) > 0xffff
  if is_wide {
    out.put_le32s(runs, run => run.start - base)
  } else {
    out.put_le16s(runs, run => u16(run.start - base))
  }

  spec starts = out
  bits = write_excesses(edit out, runs)
  proof if source.is_in_order() {
    excesses_stay(out, out[first..], 8 * starts.size, 8 * first, bits, runs, runs.size)
  }

  u8(bits) | if is_wide { wide } else { 0 }
}

// Returns the number of bits in each.
inline fn write_excesses(edit out: List<u8>, runs: [Run]) -> Int {
  spec first = (old out).size
  spec is_valid = every run in runs { run.length > 0 }
  claim 0 <= result <= 32 and (old out).is_prefix_of(out)
  claim out.size == first + ((runs.size + 1) * result + 7) / 8
  claim if is_valid { has_excesses(out, 8 * first, result, runs, runs.size) }

  bits = u32(runs.sum(run => Int(run.length)) - runs.size).bit_width()
  prove excess_of(runs, runs.size) < 1 << bits
  var at = out.size, pending: u64 = 0, pending_bits = bits, excess: u32 = 0
  end = at + ((runs.size + 1) * bits).ceil_div(8)
  out.grow_to(end + 8, 0)
  for k, run in runs {
    invariant first <= at
      and 0 <= pending_bits < 40
      and 8 * at + pending_bits == 8 * first + (k + 1) * bits
    invariant out.size == end + 8 and (old out).is_prefix_of(out) and excess == excess_of(runs, k)
    invariant if is_valid { has_excesses(out, 8 * first, bits, runs, k) }
    invariant if is_valid {
      every j in 0..64 {
        has_bit(pending, j) == (j < pending_bits and bit_at(out, 8 * at + j))
      }
    }

    excess += run.length - 1
    spec before = out
    proof if is_valid { excesses_rise(runs, k + 1) }
    prove excess == excess_of(runs, k + 1)
    at += pending_bits >> 3
    pending = with_field(pending, pending_bits, excess)
    pending_bits &= 7
    out.store_le64(at, pending)
    prove out.load_le64(at) == pending
    proof word_has_bits(out, at)
    prove if is_valid {
      every j in 0..8 * at + pending_bits { bit_at(out, j) == bit_at(before, j) }
    }

    proof if is_valid { excesses_stay(before, out, 8 * first, 0, bits, runs, k) }
    prove if is_valid { has_field(out, 8 * first + (k + 1) * bits, bits, excess) }
    prove if is_valid {
      every j in bits..64 { not has_bit(excess, j) }
    }

    pending_bits += bits
  }

  spec padded = out
  out.truncate(end)
  proof if is_valid {
    excesses_stay(padded, out, 8 * first, 0, bits, runs, runs.size)
  }

  bits
}

// Drops the whole bytes among a word's `used` bits, and puts a value after the bits that are left.
inline fn with_field(word: u64, used: Int, value: u32) -> u64 {
  require 0 <= used < 40
  claim if every k in used..64 { not has_bit(word, k) } {
    every k in 0..64 {
      has_bit(result, k)
        == if k < used % 8 {
          has_bit(word, used - used % 8 + k)
        } else {
          has_bit(value, k - used % 8)
        }
    }
  }

  (word >> (used & 56)) | (u64(value) << (used & 7))
}

inline fn unknown_source() -> ProofOnly<Source> { proof_only(Source {}) }

// Returns how many of a set's numbers are below `low`, and how many are below `high`. `bytes`
// starts with the `size` bytes that `write` wrote, and goes on past them. Only a proof needs to
// say which runs those were.
pub inline fn ranks(
  bytes: [u8],
  size: Offset,
  shape: Shape,
  low: u32,
  high: u32,
  source: ProofOnly<Source> = unknown_source(),
) -> (Int, Int) {
  spec is_valid = holds(bytes, size, shape, source)
  claim if is_valid {
    result.0 == source.rank(low) and result.1 == source.rank(high)
  }

  if shape >= wide {
    return (wide_rank(bytes, size, shape, low, source), wide_rank(bytes, size, shape, high, source))
  }

  bits = Int(shape)
  count = u32(8 * size - bits) / u32(16 + bits)
  low_limit = u16(min(low, 0xffff))
  high_limit = u16(min(high, 0xffff))
  prove if is_valid {
    source.rank(low) == source.rank(low_limit) and source.rank(high) == source.rank(high_limit)
  }

  // The two searches are made side by side, until each is down to one window.
  var from_low: u32 = 0, from_high: u32 = 0, candidates = count
  while candidates > window {
    invariant if is_valid {
      is_among(source, from_low, candidates, low_limit)
        and is_among(source, from_high, candidates, high_limit)
    }

    half = candidates >> 1
    from_low += half * u32(bytes.load_le16(2 * Int(from_low + half)) < low_limit)
    from_high += half * u32(bytes.load_le16(2 * Int(from_high + half)) < high_limit)
    candidates -= half
  }

  (
    narrow_rank(bytes, count, bits, from_low, candidates, low_limit, source),
    narrow_rank(bytes, count, bits, from_high, candidates, high_limit, source),
  )
}

inline fn narrow_rank(
  bytes: [u8],
  count: u32,
  bits: Int,
  from: u32,
  candidates: u32,
  limit: u16,
  source: ProofOnly<Source>,
) -> Int {
  spec is_valid = source.is_in_order()
    and count == source.runs.size
    and has_starts(bytes, 2, source)
    and has_excesses(bytes, 16 * count, bits, source.runs, count)
    and is_among(source, from, candidates, limit)
  claim if is_valid { result == source.rank(limit) }

  starts = bytes[2 * Int(from)..2 * Int(from) + 2 * window]
  below = masks.bitmask_x32(k => starts.load_le16(2 * k) < limit)
  prove if is_valid {
    every k in 0..min(candidates, window) {
      has_bit(below, k) == (source.runs[from + k].start - source.base < limit)
    }
  }

  found = ones_before(below, candidates)
  last = max(found, 1) - 1
  proof if is_valid { rank_at_run(source, from + last, limit) }
  rank_in(
    bytes,
    16 * Int(count),
    bits,
    from + last,
    Int(limit) - starts.load_le16(2 * last),
    source,
  )
}

// Counts the ones among a mask's first bits, which come before its zeros.
inline fn ones_before(mask: u32, count: u32) -> Int {
  require count <= window
  claim 0 <= result <= count
  claim if every k in 1..count { has_bit(mask, k - 1) or not has_bit(mask, k) } {
    every k in 0..count { has_bit(mask, k) == (k < result) }
  }

  (u64(mask) & ((u64(1) << count) - 1)).count_ones()
}

fn wide_rank(
  bytes: [u8],
  size: Offset,
  shape: Shape,
  limit: u32,
  source: ProofOnly<Source>,
) -> Int {
  spec is_valid = shape >= wide and holds(bytes, size, shape, source)
  claim if is_valid { result == source.rank(limit) }

  bits = Int(shape & (wide - 1))
  proof if is_valid { count_from_size(source.runs.size, 4, bits, size) }
  count = (8 * size - bits) / (32 + bits)
  var last = 0, candidates = count
  while candidates > 1 {
    invariant if is_valid { is_among(source, last, candidates, limit) }

    half = candidates >> 1
    last += half * Int(bytes.load_le32(4 * (last + half)) < limit)
    candidates -= half
  }

  proof if is_valid { rank_at_run(source, last, limit) }
  rank_in(bytes, 32 * count, bits, last, Int(limit) - bytes.load_le32(4 * last), source)
}

// `run` is the last run that starts below the limit, or else the first, and the limit is `beyond`
// its start. The excesses begin at `first_bit`.
inline fn rank_in(
  bytes: [u8],
  first_bit: Int,
  bits: Int,
  run: Int,
  beyond: Int,
  source: ProofOnly<Source>,
) -> Int {
  spec runs = source.runs
  claim if 0 <= run < runs.size and has_excesses(bytes, first_bit, bits, runs, runs.size) {
    result == run + min(excess_of(runs, run + 1) + 1, excess_of(runs, run) + max(0, beyond))
  }

  at = first_bit + run * bits
  before = bits_at(bytes, at, bits)
  run + min(bits_at(bytes, at + bits, bits) + 1, before + max(0, beyond))
}

inline fn bits_at(bytes: [u8], at: Int, bits: Int) -> Int {
  claim every value: u32 {
    if has_field(bytes, at, bits, value) { result == value }
  }

  word = bytes.load_le64(at >> 3)
  proof word_has_bits(bytes, at >> 3)
  prove every value: u32 {
    if has_field(bytes, at, bits, value) { (word >> (at & 7)) & ((u64(1) << bits) - 1) == value }
  } by {
    field_in_word(word, at & 7, bits, value)
  }

  Int((word >> (at & 7)) & ((u64(1) << bits) - 1))
}
