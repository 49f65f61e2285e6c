// A shortcut for busy streets. The records can say how many cars of a range are still on a street,
// but only a segment at a time. A street's table says so for any segment at once.
//
// A stretch's *reach* is the position in its street of its last segment. A table has a byte with
// each stretch's reach, and then a checkpoint for every `spacing` stretches. A checkpoint says, for
// each position, how many of the stretches before it reach at least that far. Those counts are
// little-endian u16s, or u32s if the street needs them.

import masks
import ./runs { Offset }

// Reaches are compared a block at a time, and no end of a range is more than a window from a
// checkpoint.
const block_size = 64
const window_blocks = 4
const window_size = window_blocks * block_size
const spacing = 2 * window_size

// This many bytes of anything have to follow the last table.
pub const padding = block_size

// A table starts at byte `at`, and is for the `stretch_count` stretches from number `first` on.
pub data Table { at: Offset, first: u32, stretch_count: u32, street_size: u16, is_wide: Bool }

// The last checkpoint is at the end of the street's stretches, unless the one before is near
// enough.
inline fn Table.checkpoint_count(self) -> Int { (Int(@stretch_count) + window_size) / spacing }

// The byte at which a checkpoint starts, counting from 0.
inline fn Table.checkpoint_at(self, number: Int) -> Int {
  @at + @stretch_count + number * (Int(@street_size) << (1 + Int(@is_wide)))
}

inline fn Table.end(self) -> Int { @checkpoint_at(@checkpoint_count()) }

pub fn write(edit out: List<u8>, reaches: [u8], first: u32, street_size: u16) -> Table {
  table = Table {
    at: out.size,
    first,
    stretch_count: u32(reaches.size),
    street_size,
    is_wide: reaches.size > 0xffff,
  }

  out.extend(reaches)

  var stopped = [u32(0); 256], through = [u32(0); 256]
  for number in 0..table.checkpoint_count() {
    for reach in reaches.chunk_up_to(number, spacing) { stopped[reach] += 1 }

    var total: u32 = 0
    for position in reverse 0..street_size {
      total += stopped[position]
      through[position] = total
    }

    if table.is_wide {
      out.put_le32s(through[..street_size], count => count)
    } else {
      out.put_le16s(through[..street_size], count => u16(count))
    }
  }

  table
}

// The `count` stretches that reach `position` and have numbers from `start` up to `end`. Those may
// be before the street's first.
pub data Cars { start: u32, end: u32, count: u32, position: u8 }

// Returns how many of the next `steps` the cars drive while `min_count` of them are left, and how
// many are left there.
pub simd fn Table.drive(self, bytes: [u8], cars: Cars, steps: u8, min_count: Int) -> (u8, u32) {
  require steps > 0, @end() + padding <= bytes.size

  low = max(cars.start, @first) - @first
  high = max(cars.end, @first) - @first
  if high - low <= window_size {
    between = Window(bytes, @at + low, high - low)
    return search(cars, steps, min_count, at => between.reaching(at))
  }

  before_high = @prefix(bytes, high)
  if low == 0 {
    return search(cars, steps, min_count, at => before_high.reaching(at))
  }

  before_low = @prefix(bytes, low)
  search(cars, steps, min_count, at => before_high.reaching(at) - before_low.reaching(at))
}

// Counts only fall along a street. The last step is tried first, and then the rest are halved.
inline fn search(cars: Cars, steps: u8, min_count: Int, reaching: fn(u8) -> Int) -> (u8, u32) {
  at_last = reaching(cars.position + steps)
  if at_last >= min_count { return (steps, u32(at_last)) }

  var driven: u8 = 0, left = Int(cars.count), candidates = steps
  while candidates > 1 {
    half = candidates >> 1
    found = reaching(cars.position + driven + half)
    is_enough = found >= min_count
    driven += half * u8(is_enough)
    left += (found - left) * Int(is_enough)
    candidates -= half
  }

  (driven, u32(left))
}

// Counts the stretches before some number: those before a checkpoint, plus or minus those between.
type Prefix {
  checkpoint: [u8],
  // The log of a count's size, and a mask for it. That's 0 at the table's start, which has none.
  shift: Int where 1 <= it <= 2,
  mask: u32,
  between: Window,
  sign: Int where -1 <= it <= 1,
}

inline fn Table.prefix(self, bytes: [u8], count: u32) -> Prefix {
  nearest = (Int(count) + window_size) / spacing
  counted = min(nearest * spacing, @stretch_count)
  shift = 1 + Int(@is_wide)
  Prefix {
    checkpoint: bytes[@checkpoint_at(max(nearest, 1) - 1)..],
    shift,
    mask: u32(((1 << (8 << shift)) - 1) * Int(nearest > 0)),
    between: Window(bytes, @at + min(count, counted), (count - counted).abs()),
    sign: 1 - 2 * Int(count < counted),
  }
}

inline fn Prefix.reaching(self, position: u8) -> Int {
  at = (Int(position) << @shift) & @mask
  (@checkpoint.load_le32(at) & @mask) + @sign * @between.reaching(position)
}

type Block = [u8; block_size]

// Some reaches, and then zeros, so that counting them takes no branch.
type Window { blocks: [Block; window_blocks] }

// A slice of this masks off the end of a window.
const ones_then_zeros: List<u8> =
  List.filled(window_size, u8(0xff)) + List.filled(window_size, u8(0))

inline fn Window.new(bytes: [u8], start: Int, size: Int) -> Window {
  require 0 <= size <= window_size

  own = bytes[start..start + size + block_size]
  wanted = ones_then_zeros[window_size - size..2 * window_size - size]
  Window {
    blocks: [
      block(own, wanted, 0),
      block(own, wanted, 1),
      block(own, wanted, 2),
      block(own, wanted, 3),
    ],
  }
}

inline fn block(reaches: [u8], wanted: [u8], number: Int) -> Block {
  // A block that isn't wanted is read from the start, so that it costs no cache miss.
  first = number * block_size
  at = first * Int(first + block_size < reaches.size)

  var found = [u8(0); block_size]
  for k in 0..block_size { found[k] = reaches[at + k] & wanted[first + k] }
  found
}

// `position` can't be 0.
inline fn Window.reaching(self, position: u8) -> Int {
  var count = 0
  for number in 0..window_blocks {
    count += masks.bitmask_x64(k => @blocks[number][k] >= position).count_ones()
  }

  count
}
