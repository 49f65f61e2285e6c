// A shortcut for busy streets. The records can say how many cars of a range are still on a street,
// but only a segment at a time. A street's table says so for any segment at once.
//
// A stretch's *reach* is the position in its street of its last segment. A table has a byte with
// each stretch's reach, and then checkpoints, one for every `spacing` stretches. A checkpoint has a
// little-endian u32 for each position: how many of the stretches before it reach at least that far.

import masks

const spacing = 1024

// Reaches are read this many at a time, so this many bytes of anything have to follow the last
// table.
pub const padding = 64

// A table starts at byte `at`, and is for the `stretch_count` stretches from number `first` on.
pub data Table { at: Size, first: u32, stretch_count: u32, street_size: u32 }

pub fn write(edit out: List<u8>, reaches: [u8], first: u32, street_size: u32) -> Table {
  at = out.size
  out.extend(reaches)

  var stopped = [u32(0); 256], through = [u32(0); 256]
  for number in 0..reaches.size / spacing {
    for reach in reaches.chunk(number, spacing) { stopped[reach] += 1 }

    var total: u32 = 0
    for position in reverse 0..street_size {
      total += stopped[position]
      through[position] = total
    }

    out.put_le32s(through[..street_size], count => count)
  }

  Table { at, first, stretch_count: u32(reaches.size), street_size }
}

// Counts the stretches before some number: those before a checkpoint, plus or minus those between.
type Prefix { checkpoint: [u8], between: Span, sign: Int }

// Where some reaches are in the bytes.
type Span { start: Int, end: Int }

// Counts the stretches of one range, at any position in their street.
pub type Counter { bytes: [u8], before_start: Prefix, before_end: Prefix }

// `start` may be before the street's first stretch.
pub inline fn Table.counter(self, bytes: [u8], start: u32, end: u32) -> Counter {
  low = max(0, Int(start) - @first)
  high = max(0, Int(end) - @first)
  if high - low > spacing / 2 {
    return Counter { bytes, before_start: @prefix(bytes, low), before_end: @prefix(bytes, high) }
  }

  nothing = Prefix { checkpoint: [], between: Span { start: 0, end: 0 }, sign: 1 }
  Counter {
    bytes,
    before_start: nothing,
    before_end: Prefix { ..nothing, between: Span { start: @at + low, end: @at + high } },
  }
}

inline fn Table.prefix(self, bytes: [u8], count: Int) -> Prefix {
  nearest = min((count + spacing / 2) / spacing, @stretch_count / spacing)
  counted = nearest * spacing
  Prefix {
    checkpoint: if nearest == 0 {
      []
    } else {
      bytes[@at + @stretch_count + 4 * @street_size * (nearest - 1)..]
    },
    between: Span { start: @at + min(count, counted), end: @at + max(count, counted) },
    sign: if count < counted { -1 } else { 1 },
  }
}

// Returns how many of the stretches reach at least as far as `position`.
pub inline fn Counter.reaching(self, position: u8) -> Int {
  @before_end.reaching(@bytes, position) - @before_start.reaching(@bytes, position)
}

inline fn Prefix.reaching(self, bytes: [u8], position: u8) -> Int {
  var between = 0, at = @between.start
  while at < @between.end {
    block = bytes[at..at + 64]
    wanted = u64.max_value() >> max(0, at + 64 - @between.end)
    between += (masks.bitmask_x64(k => block[k] >= position) & wanted).count_ones()
    at += 64
  }

  @sign * between
    + if @checkpoint.is_empty() { 0 } else { @checkpoint.load_le32(4 * Int(position)) }
}
