// Lists of numbers that take only the bits that they need.

// Each number takes as many bits as the largest does.
pub type Packed { bits: Int where 0 <= it <= 32, bytes: List<u8> }

pub fn Packed.new(numbers: [u32]) -> Packed {
  bits = (numbers.max() else 0).bit_width()

  // A number is read as a part of eight bytes.
  var bytes = List.filled(if numbers.is_empty() { 0 } else { numbers.size * bits / 8 + 8 }, u8(0))
  for at, number in numbers {
    bit = at * bits
    bytes.store_le64(bit >> 3, bytes.load_le64(bit >> 3) | (u64(number) << (bit & 7)))
  }

  Packed { bits, bytes }
}

pub fn Packed.size_in_bytes(self) -> Int { @bytes.size }

pub inline fn Packed.get(self, at: Int) -> u32 {
  bit = at * @bits
  u32((@bytes.load_le64(bit >> 3) >> (bit & 7)) & ((u64(1) << @bits) - 1))
}

// About how many numbers share a bucket.
const bucket_size = 32

// Numbers in ascending order, which take fewer bits the closer together they are. Those that only
// differ in their `low_bits` share a *bucket*, and only those bits are stored.
pub type Ascending {
  low_bits: Int where 0 <= it <= 32,
  lows: Packed,
  // For each bucket, how many numbers are in it or an earlier one.
  ends: List<u32>,
}

pub fn Ascending.new(numbers: [u32]) -> Ascending {
  require numbers.is_sorted()

  last = numbers.last() else return Ascending { low_bits: 0, lows: Packed([]), ends: [] }
  low_bits = (last / u32(numbers.size.ceil_div(bucket_size))).bit_width()
  ends = List.filled_by((Int(last) >> low_bits) + 1, bucket => {
    u32(numbers.partition_point(number => Int(number) >> low_bits <= bucket))
  })

  Ascending { low_bits, lows: Packed(numbers.map(number => low_part(number, low_bits))), ends }
}

inline fn low_part(number: u32, bits: Int) -> u32 { u32(Int(number) & ((1 << bits) - 1)) }

pub fn Ascending.size_in_bytes(self) -> Int { @lows.size_in_bytes() + 4 * @ends.size }

// How many of the numbers are below a limit.
pub fn Ascending.rank(self, limit: u32) -> u32 {
  bucket = min(Int(limit) >> @low_bits, @ends.size)
  start = if bucket == 0 { 0 } else { @ends[bucket - 1] }
  end = @ends.get(bucket) else return start
  low = low_part(limit, @low_bits)
  start + u32(Int(end - start).partition_point(at => @lows.get(start + at) < low))
}
