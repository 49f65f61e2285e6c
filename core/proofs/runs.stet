// How a set's bytes are laid out, and the steps by which its ranks are read from them.

part of runs

spec fn bit_at(bytes: [u8], at: Int) -> Bool {
  0 <= at < 8 * bytes.size and has_bit(bytes[at / 8], at % 8)
}

// The `bits` bits from bit `at` on are those of the value.
spec fn has_field(bytes: [u8], at: Int, bits: Int, value: Int) -> Bool {
  0 <= bits <= 32
    and 0 <= value < 1 << bits
    and every k in 0..bits { bit_at(bytes, at + k) == has_bit(u64(value), k) }
}

// How many more numbers than runs there are in the first `count` runs.
spec fn excess_of(runs: [Run], count: Int) -> Int {
  if 0 <= count <= runs.size { runs[..count].sum(run => Int(run.length)) - count } else { 0 }
}

spec fn has_excesses(bytes: [u8], first_bit: Int, bits: Int, runs: [Run], last: Int) -> Bool {
  every k in 0..=last {
    has_field(bytes, first_bit + k * bits, bits, excess_of(runs, k))
  }
}

// `width` is the number of bytes in each start.
spec fn has_starts(bytes: [u8], width: Int, source: Source) -> Bool {
  (if width == 2 { 2 * source.runs.size } else { 4 * source.runs.size }) <= bytes.size
    and every k, run in source.runs {
      if width == 2 {
        bytes.load_le16(2 * k) == run.start - source.base
          and run.start - source.base + run.length <= 0xffff
      } else {
        bytes.load_le32(4 * k) == run.start - source.base
      }
    }
}

// The run is the last that starts below the limit, or else the first.
spec fn is_last_below(source: Source, run: Int, limit: Int) -> Bool {
  0 <= run < source.runs.size
    and (run == 0 or source.runs[run].start - source.base < limit)
    and (run == source.runs.size - 1 or source.runs[run + 1].start - source.base >= limit)
}

// That run is one of the `count` from `first` on.
spec fn is_among(source: Source, first: Int, count: Int, limit: Int) -> Bool {
  0 <= first < first + count <= source.runs.size
    and (first == 0 or source.runs[first].start - source.base < limit)
    and (first + count == source.runs.size
      or source.runs[first + count].start - source.base >= limit)
}

proof fn excesses_rise(runs: [Run], count: Int) {
  require every run in runs { run.length > 0 }
  require 0 <= count <= runs.size
  claim 0 <= excess_of(runs, count) <= excess_of(runs, runs.size)
}

proof fn rank_at_run(source: Source, run: Int, limit: Int) {
  require source.is_in_order(), is_last_below(source, run, limit)

  spec runs = source.runs
  spec beyond = limit + source.base - runs[run].start
  claim source.rank(limit)
    == run + min(excess_of(runs, run + 1) + 1, excess_of(runs, run) + max(0, beyond))

  prove runs[..run].sum(other => other.below(limit + source.base))
    == runs[..run].sum(other => Int(other.length))
}

// A set's size gives its number of runs, since it's rounded up by less than a run.
proof fn count_from_size(count: Int, width: Int, bits: Int, size: Int) {
  require count >= 0, bits >= 0, width == 2 or width == 4
  require size == width * count + ((count + 1) * bits + 7) / 8
  claim (8 * size - bits) / (8 * width + bits) == count
}

proof fn word_has_bits(bytes: [u8], at: Int) {
  require 0 <= at <= bytes.size - 8
  claim every k in 0..64 { has_bit(bytes.load_le64(at), k) == bit_at(bytes, 8 * at + k) }
}

// Bits that aren't written again stay as they are.
proof fn excesses_stay(
  bytes: [u8],
  other: [u8],
  first_bit: Int,
  shift: Int,
  bits: Int,
  runs: [Run],
  last: Int,
) {
  require has_excesses(bytes, first_bit, bits, runs, last), bits >= 0
  require every at in first_bit..first_bit + (last + 1) * bits {
    bit_at(other, at - shift) == bit_at(bytes, at)
  }

  claim has_excesses(other, first_bit - shift, bits, runs, last)
}

proof fn field_in_word(word: u64, shift: Int, bits: Int, value: u32) {
  require 0 <= shift < 8, 0 <= bits <= 32, value < 1 << bits
  require every k in 0..32 { k >= bits or has_bit(word, shift + k) == has_bit(value, k) }
  claim (word >> shift) & ((u64(1) << bits) - 1) == value by bits
}

// Whatever comes before and after a set, `ranks` counts exactly the numbers that `write` was given.
pub fn ranks_are_exact(
  runs: [Run],
  base: u32,
  take before: List<u8>,
  after: [u8],
  low: u32,
  high: u32,
) -> (Int, Int) {
  require runs.size > 0
  spec source = Source { runs, base }
  claim if source.is_in_order() {
    result.0 == source.rank(low) and result.1 == source.rank(high)
  }

  var bytes = take before
  first = bytes.size
  shape = write(edit bytes, runs, base)
  size = bytes.size - first
  spec own = bytes[first..]
  bytes.extend(after)
  proof if source.is_in_order() { set_stays(own, bytes[first..], shape, source) }
  ranks(bytes[first..], size, shape, low, high, proof_only(source))
}

proof fn set_stays(bytes: [u8], longer: [u8], shape: Shape, source: Source) {
  require holds(bytes, bytes.size, shape, source), bytes.is_prefix_of(longer)
  claim holds(longer, bytes.size, shape, source)
}
