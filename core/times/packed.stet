// Lists of numbers that take only the bits that they need. A list is given the `most` that a number
// can be, and its memory depends only on that and on its size. So it can't depend on the order in
// which trips were added.

// Each number takes as many bits as the most does.
pub type Packed { bits: Int where 0 <= it <= 32, bytes: List<u8> }

pub fn Packed.new(numbers: [u32], most: u32) -> Packed {
  require numbers.all(number => number <= most)

  bits = most.bit_width()

  // A number is read as a part of eight bytes.
  var bytes = List.filled(if numbers.is_empty() { 0 } else { numbers.size * bits / 8 + 8 }, u8(0))
  for at, number in numbers {
    bit = at * bits
    bytes.store_le64(bit >> 3, bytes.load_le64(bit >> 3) | (u64(number) << (bit & 7)))
  }

  Packed { bits, bytes }
}

pub fn Packed.size_in_bytes(self) -> Int { @bytes.size }

pub inline fn Packed.get(self, at: Int) -> u32 {
  bit = at * @bits
  u32((@bytes.load_le64(bit >> 3) >> (bit & 7)) & ((u64(1) << @bits) - 1))
}

// How many buckets there are from one running count to the next.
const group_size = 128

// Numbers in ascending order, in the Elias-Fano code. Each takes about two bits, and one more for
// each doubling of the average gap. Those that only differ in their `low_bits` share a *bucket*.
pub type Ascending {
  low_bits: Int where 0 <= it <= 32,
  lows: Packed,
  // For each bucket, a 1 for each of its numbers and then a 0.
  marks: List<u64>,
  // For each group of buckets, how many numbers the groups before it have.
  earlier: List<u32>,
}

pub fn Ascending.new(numbers: [u32], most: u32) -> Ascending {
  require numbers.is_sorted(), (numbers.last() else 0) <= most

  if numbers.is_empty() {
    return Ascending { low_bits: 0, lows: Packed([], 0), marks: [], earlier: [] }
  }

  // This is log2 of the average gap, rounded down, which leaves one or two buckets for each number.
  // Another low bit would cost a bit for each number, and save less than that in buckets' marks.
  low_bits = (most / numbers.size / 2).bit_width()
  last_bucket = Int(most) >> low_bits
  var marks = List.filled((numbers.size + last_bucket) / 64 + 1, u64(0))
  for at, number in numbers {
    bit = at + (Int(number) >> low_bits)
    marks[bit >> 6] |= u64(1) << (bit & 63)
  }

  earlier = List.filled_by(last_bucket / group_size + 1, group => {
    u32(numbers.partition_point(number => Int(number) >> low_bits < group * group_size))
  })

  lows =
    Packed(numbers.map(number => low_part(number, low_bits)), low_part(u32.max_value(), low_bits))
  Ascending { low_bits, lows, marks, earlier }
}

inline fn low_part(number: u32, bits: Int) -> u32 { u32(Int(number) & ((1 << bits) - 1)) }

pub fn Ascending.size_in_bytes(self) -> Int {
  @lows.size_in_bytes() + 8 * @marks.size + 4 * @earlier.size
}

// How many of the numbers are below a limit, which can't be above the most.
pub simd fn Ascending.rank(self, limit: u32) -> u32 {
  if @marks.is_empty() { return 0 }
  bucket = Int(limit) >> @low_bits
  var start = @group_start(bucket / group_size)
  if bucket % group_size > 0 {
    start = @find_mark(false, start, bucket % group_size - 1) + 1
  }

  (first, size) = (start - bucket, @find_mark(false, start, 0) - start)
  low = low_part(limit, @low_bits)
  u32(first + size.partition_point(at => @lows.get(first + at) < low))
}

// A place among the marks, and how many numbers come before it.
pub type Cursor { mark: Int, passed: Int }

pub fn Cursor.new() -> Cursor { Cursor { mark: 0, passed: 0 } }

// Moves forward past the number at a position, and returns it. That's quick if it's near.
pub inline fn Ascending.read(self, edit cursor: Cursor, at: Int) -> u32 {
  require at >= cursor.passed

  if at - cursor.passed > group_size {
    group = @earlier.partition_point(count => count <= at) - 1
    cursor = Cursor { mark: @group_start(group), passed: @earlier[group] }
  }

  mark = @find_mark(true, cursor.mark, at - cursor.passed)
  cursor = Cursor { mark: mark + 1, passed: at + 1 }
  u32((mark - at) << @low_bits) | @lows.get(at)
}

inline fn Ascending.group_start(self, group: Int) -> Int { @earlier[group] + group * group_size }

// Finds the next 1, or else the next 0, from a position on, once it has skipped some of those.
inline fn Ascending.find_mark(self, is_one: Bool, start: Int, skipped: Int) -> Int {
  flip: u64 = if is_one { 0 } else { u64.max_value() }
  var at = start >> 6, left = skipped
  var word = (@marks[at] ^ flip) & (u64.max_value() <<% (start & 63))
  while word.count_ones() <= left {
    left -= word.count_ones()
    at += 1
    word = @marks[at] ^ flip
  }

  64 * at + if left == 0 { word.trailing_zeros() } else { find_bit(word, left) }
}

// Where the 1 is that has `earlier` 1s below it.
inline fn find_bit(word: u64, earlier: Int) -> Int {
  var bit = 0
  for step in [32, 16, 8, 4, 2, 1] {
    bit += step * Int((word & ((u64(1) << (bit + step)) - 1)).count_ones() <= earlier)
  }

  bit
}

// Some of the numbers below a size. It lists the others if they're fewer, so having all or nearly
// all of them takes next to no memory.
pub type Subset { listed: Ascending, lists_others: Bool }

// The `members` are in ascending order, with no repeats.
pub fn Subset.new(members: [u32], size: u32) -> Subset {
  if 2 * members.size <= size {
    return Subset { listed: Ascending(members, size), lists_others: false }
  }

  var others = List<u32>(), next: u32 = 0
  for member in members {
    for other in next..member { others.push(other) }
    next = member + 1
  }

  for other in next..size { others.push(other) }
  Subset { listed: Ascending(others, size), lists_others: true }
}

pub fn Subset.size_in_bytes(self) -> Int { @listed.size_in_bytes() }

// How many of the members are below a limit, which can't be above the size.
pub fn Subset.rank(self, limit: u32) -> u32 {
  if @lists_others { limit - @listed.rank(limit) } else { @listed.rank(limit) }
}
