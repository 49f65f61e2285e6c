// A shortcut for busy streets. The records can say how many cars of a range are still on a street,
// but only a segment at a time. A street's table says so for any segment at once.
//
// A stretch's *reach* is the position in its street of its last segment. A table has a byte with
// each stretch's reach, and then a checkpoint for every `spacing` stretches. A checkpoint says, for
// each position, how many of the stretches before it reach at least that far. Those counts are
// little-endian u16s, or u32s if the street needs them.

part proofs/reaches

import masks
import ./runs { Offset }

// Reaches are compared a block at a time, and no end of a range is more than a window from a
// checkpoint.
const block_size = 64
const window_blocks = 4
const window_size = window_blocks * block_size
const spacing = 2 * window_size

// This many bytes of anything have to follow the last table.
pub const padding = block_size

// A table starts at byte `at`, and is for the `stretch_count` stretches from number `first` on.
pub data Table { at: Offset, first: u32, stretch_count: u32, street_size: u16, is_wide: Bool }

// What a Table takes in a list, with its padding. A new field can change this, and
// `size_in_bytes` is wrong until it's brought up to date, as tests/size.tests would show.
pub const table_bytes = 24

// The last checkpoint is at the end of the street's stretches, unless the one before is near
// enough.
inline fn Table.checkpoint_count(self) -> Int { (Int(@stretch_count) + window_size) / spacing }

// The byte at which a checkpoint starts, counting from 0.
inline fn Table.checkpoint_at(self, number: Int) -> Int {
  @at + @stretch_count + number * (Int(@street_size) << (1 + Int(@is_wide)))
}

inline fn Table.end(self) -> Int { @checkpoint_at(@checkpoint_count()) }

// The bytes hold this table of the reaches, and each of its checkpoints is right.
pub spec fn Table.holds(self, bytes: [u8], reaches: [u8]) -> Bool {
  reaches.size == @stretch_count
    and appears_at(bytes, reaches, @at)
    and @has_checkpoints(bytes, reaches, (@stretch_count + window_size) / spacing)
}

pub fn write(edit out: List<u8>, reaches: [u8], first: u32, street_size: u16) -> Table {
  claim (old out).is_prefix_of(out) and result.first == first and result.street_size == street_size
  claim if every reach in reaches { reach < street_size } { result.holds(out, reaches) }

  spec is_inside = every reach in reaches { reach < street_size }
  table = Table {
    at: out.size,
    first,
    stretch_count: u32(reaches.size),
    street_size,
    is_wide: reaches.size > 0xffff,
  }

  out.extend(reaches)

  var stopped = [u32(0); 256], through = [u32(0); 256]
  for number in 0..table.checkpoint_count() {
    invariant out.size == table.note_at(number, 0)
    invariant if is_inside { table.has_checkpoints(out, reaches, number) }

    for at, reach in reaches.chunk_up_to(number, spacing) {
      invariant every other in 0..256 {
        stopped[other] == reaches[..number * spacing + at].count(each => each == other)
      }

      stopped[reach] += 1
    }

    spec counted = min((number + 1) * spacing, reaches.size)
    var total: u32 = 0
    for position in reverse 0..street_size {
      invariant if is_inside { total == reaching_in(reaches, 0, counted, position) }
      invariant if is_inside {
        every later in position..street_size {
          through[later] == reaching_in(reaches, 0, counted, later)
        }
      }

      proof reaching_one_less(reaches[..counted], position)
      total += stopped[position]
      through[position] = total
    }

    spec before = out
    if table.is_wide {
      out.put_le32s(through[..street_size], count => count)
    } else {
      out.put_le16s(through[..street_size], count => u16(count))
    }

    prove every earlier in 0..number {
      every position in 0..street_size {
        table.noted(out, earlier, position) == table.noted(before, earlier, position)
      }
    }
  }

  table
}

// The `count` stretches that reach `position` and have numbers from `start` up to `end`. Those may
// be before the street's first.
pub data Cars { start: u32, end: u32, count: u32, position: u8 }

// How many of the cars the table says are left after some steps.
pub spec fn Table.left(self, bytes: [u8], cars: Cars, steps: Int) -> Int {
  opaque

  if steps == 0 { return cars.count }
  (low, high) = (max(cars.start - @first, 0), max(cars.end - @first, 0))
  position = cars.position + steps
  if high - low <= window_size { return reaching_in(bytes, @at + low, @at + high, position) }
  @before(bytes, high, position) - if low == 0 { 0 } else { @before(bytes, low, position) }
}

// What `write` wrote says exactly how many of a range of stretches reach each position.
pub proof fn table_is_exact(table: Table, bytes: [u8], reaches: [u8], cars: Cars, steps: Int) {
  require table.holds(bytes, reaches), cars.start <= cars.end <= table.first + reaches.size
  require steps > 0, cars.position + steps < table.street_size

  spec own = reaches[max(cars.start - table.first, 0)..max(cars.end - table.first, 0)]
  claim table.left(bytes, cars, steps) == own.count(reach => reach >= cars.position + steps)

  (low, high) = (max(cars.start - table.first, 0), max(cars.end - table.first, 0))
  before_is_exact(table, bytes, reaches, low, cars.position + steps)
  before_is_exact(table, bytes, reaches, high, cars.position + steps)
}

// Returns how many of the next `steps` the cars drive while `min_count` of them are left, and how
// many are left there.
pub simd fn Table.drive(self, bytes: [u8], cars: Cars, steps: u8, min_count: Int) -> (u8, u32) {
  require steps > 0, cars.position + steps < @street_size, @end() + padding <= bytes.size
  claim result.0 <= steps and result.1 == @left(bytes, cars, result.0)
  claim result.0 == 0 or result.1 >= min_count
  claim result.0 == steps or (min_count > 0 and @left(bytes, cars, result.0 + 1) < min_count)

  low = max(cars.start, @first) - @first
  high = max(cars.end, @first) - @first
  if high - low <= window_size {
    between = Window(bytes, @at + low, high - low)
    return search(cars, steps, min_count, at => between.reaching(at))
  }

  before_high = @prefix(bytes, high)
  if low == 0 {
    return search(cars, steps, min_count, at => before_high.reaching(at))
  }

  before_low = @prefix(bytes, low)
  search(cars, steps, min_count, at => before_high.reaching(at) - before_low.reaching(at))
}

// Counts only fall along a street. The last step is tried first, and then the rest are halved.
inline fn search(cars: Cars, steps: u8, min_count: Int, reaching: fn(u8) -> Int) -> (u8, u32) {
  require steps > 0
  claim result.0 <= steps and cars.position + steps < 256
  claim result.1 == if result.0 == 0 { cars.count } else { reaching(cars.position + result.0) }
  claim result.0 == 0 or result.1 >= min_count
  claim result.0 == steps or (min_count > 0 and reaching(cars.position + result.0 + 1) < min_count)

  at_last = u32.of(reaching(cars.position + steps)) else panic("a checkpoint is wrong")
  if at_last >= min_count { return (steps, at_last) }

  var driven: u8 = 0, left = Int(cars.count), candidates = steps
  while candidates > 1 {
    invariant candidates >= 1 and driven + candidates <= steps
    invariant driven == 0 or left >= min_count
    invariant left == if driven == 0 { cars.count } else { reaching(cars.position + driven) }

    // Too few are left just after the last candidate, or if it was tried, at that one.
    invariant reaching(cars.position + driven + candidates) < min_count
      or (candidates > 1 and reaching(cars.position + driven + candidates - 1) < min_count)

    half = candidates >> 1
    found = reaching(cars.position + driven + half)
    is_enough = found >= min_count
    driven += half * u8(is_enough)
    left += (found - left) * Int(is_enough)
    candidates -= half
  }

  (driven, u32(left))
}

// Counts the stretches before some number: those before a checkpoint, plus or minus those between.
type Prefix {
  checkpoint: [u8],
  // The log of a count's size, and a mask for it. That's 0 at the table's start, which has none.
  shift: Int where 1 <= it <= 2,
  mask: u32,
  between: Window,
  sign: Int where -1 <= it <= 1,
}
  claim @mask == 0 or @mask == if @shift == 1 { 0xffff } else { 0xffff_ffff }

inline fn Table.prefix(self, bytes: [u8], count: u32) -> Prefix {
  claim every position in 1..min(@street_size, 256) {
    result.can_read(position) and result.value(position) == @before(bytes, count, position)
  }

  nearest = (Int(count) + window_size) / spacing
  counted = min(nearest * spacing, @stretch_count)
  shift = 1 + Int(@is_wide)
  Prefix {
    checkpoint: bytes[@checkpoint_at(max(nearest, 1) - 1)..][..(Int(@street_size) << shift) + 4],
    shift,
    mask: u32(((1 << (8 << shift)) - 1) * Int(nearest > 0)),
    between: Window(bytes, @at + min(count, counted), (count - counted).abs()),
    sign: 1 - 2 * Int(count < counted),
  }
}

inline fn Prefix.reaching(self, position: u8) -> Int {
  claim @can_read(position) and result == @value(position)

  at = (Int(position) << @shift) & @mask
  prove at == if @mask == 0 { 0 } else if @shift == 1 { 2 * position } else { 4 * position }
  word = @checkpoint.load_le32(at)
  prove (word & @mask) == if @mask == 0 { 0 } else if @shift == 1 { word % 0x1_0000 } else { word }
  prove word % 0x1_0000 == @checkpoint.load_le16(at)
  (word & @mask) + @sign * @between.reaching(position)
}

type Block = [u8; block_size]

// Some reaches, and then zeros, so that counting them takes no branch.
type Window { blocks: [Block; window_blocks] }

// A slice of this masks off the end of a window.
const ones_then_zeros: List<u8> =
  List.filled(window_size, u8(0xff)) + List.filled(window_size, u8(0))

inline fn Window.new(bytes: [u8], start: Int, size: Int) -> Window {
  require 0 <= size <= window_size
  claim every position in 1..256 {
    result.count(position) == reaching_in(bytes, start, start + size, position)
  }

  own = bytes[start..start + size + block_size]
  wanted = ones_then_zeros[window_size - size..2 * window_size - size]
  Window {
    blocks: [
      block(own, wanted, 0),
      block(own, wanted, 1),
      block(own, wanted, 2),
      block(own, wanted, 3),
    ],
  }
}

inline fn block(reaches: [u8], wanted: [u8], number: Int) -> Block {
  proved require 0 <= number < window_blocks
    and wanted.size == window_size
    and reaches.size >= block_size
  proved require every k in 0..window_size {
    wanted[k] == if k + block_size < reaches.size { 0xff } else { 0 }
  }

  spec size = reaches.size - block_size
  claim every position in 1..256 {
    result.count(reach => reach >= position) == reaching_in(
      reaches,
      min(number * block_size, size),
      min((number + 1) * block_size, size),
      position,
    )
  }

  // A block that isn't wanted is read from the start, so that it costs no cache miss.
  first = number * block_size
  at = first * Int(first + block_size < reaches.size)

  var found = [u8(0); block_size]
  for k in 0..block_size { found[k] = reaches[at + k] & wanted[first + k] }
  spec kept = min(max(size - first, 0), block_size)
  prove every k in 0..block_size {
    found[k] == if k < kept { reaches[first + k] } else { 0 }
  }

  prove found[..kept] == reaches[min(first, size)..min(first + block_size, size)]

  found
}

// `position` can't be 0.
inline fn Window.reaching(self, position: u8) -> Int {
  claim result == @count(position)

  var count = 0
  for number in 0..window_blocks { count += reaching_in_block(@blocks[number], position) }
  count
}

inline fn reaching_in_block(block: Block, position: u8) -> Int {
  claim result == block.count(reach => reach >= position)

  masks.bitmask_x64(k => block[k] >= position).count_ones()
}
