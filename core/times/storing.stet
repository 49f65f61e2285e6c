// Stores the seconds that timed trips spent on their segments, with the trips laid end to end. Most
// take a byte, and so does a blank. Any range of them can be added up, or searched for a blank,
// without reading it all.

import masks

pub const max_seconds = 86_400

// A byte with this value stands for at least so many seconds, and the rest are among the excesses.
const full_byte: u8 = 254
const blank_byte: u8 = 255

// How many segments there are from one checkpoint to the next.
const spacing = 256

// How many bytes one comparison searches for a blank.
const window_size = 32

// How many bytes one prefetch brings into the cache.
const line_size = 64

// How many ranges ahead a loop asks for those that it will read at random.
pub const lookahead = 8

// What the segments before some position add up to, how many have an excess, and where those after
// the last blank start.
data Checkpoint { total: Int = 0, excess_count: u32 = 0, after_last_blank: u32 = 0 }

// What a Checkpoint takes in a list. A new field can change this, and
// `size_in_bytes` is wrong until it's brought up to date, as tests/size.tests would show.
const checkpoint_bytes = 16

pub type Seconds {
  bytes: List<u8> = [],
  excesses: List<u32> = [],
  // There's one after each `spacing` segments.
  checkpoints: List<Checkpoint> = [],
  // Every time that was pushed.
  pub readonly all: ProofOnly<List<Int?>> = proof_only([]),
}
  claim stores(@bytes, @excesses, @all)
  claim @checkpoints.size == @all.size / spacing and are_right(@checkpoints, @all)

spec fn stores(bytes: [u8], excesses: [u32], times: [Int?]) -> Bool {
  bytes.size == times.size
    and (every at, time in times { bytes[at] == byte_of(time) })
    and excesses == excesses_of(times)
}

spec fn are_right(checkpoints: [Checkpoint], times: [Int?]) -> Bool {
  checkpoints.size * spacing <= times.size and every number, checkpoint in checkpoints {
    passed = times[..(number + 1) * spacing]
    checkpoint.total == sum_of(passed)
      and checkpoint.excess_count == long_count(passed)
      and follows_last_blank(passed, checkpoint.after_last_blank)
  }
}

spec fn follows_last_blank(times: [Int?], start: Int) -> Bool {
  0 <= start <= times.size
    and (start == 0 or times[start - 1] is none)
    and every at in start..times.size { times[at] is not none }
}

spec fn byte_of(time: Int?) -> Int {
  seconds = time else return blank_byte
  min(seconds, full_byte)
}

spec fn sum_of(times: [Int?]) -> Int { times.sum(time => time else 0) }

spec fn long_count(times: [Int?]) -> Int { times.count(time => (time else 0) >= full_byte) }

spec fn excesses_of(times: [Int?]) -> [Int] {
  times.filter(time => (time else 0) >= full_byte).map(time => (time else 0) - full_byte)
}

spec fn blanks_in(times: [Int?]) -> Int { times.count(time => time is none) }

pub fn Seconds.new() -> Seconds {
  claim result.all.size == 0

  Seconds {}
}

pub fn Seconds.size(self) -> Size { @bytes.size }

pub fn Seconds.size_in_bytes(self) -> Int {
  @bytes.size + 4 * @excesses.size + checkpoint_bytes * @checkpoints.size
}

pub inline fn Seconds.push(edit self, time: Int?) {
  require 0 <= (time else 0) <= max_seconds
  claim @all == old @all + [time]

  @all = proof_only(@all + [time])
  @bytes.push(if time is some(seconds) { u8(min(seconds, full_byte)) } else { blank_byte })
  if time is some(seconds) and seconds >= full_byte { @excesses.push(u32(seconds - full_byte)) }
  if @bytes.size % spacing == 0 { add_checkpoint(edit @checkpoints, @bytes, @excesses, @all) }
}

simd fn add_checkpoint(
  edit checkpoints: List<Checkpoint>,
  bytes: [u8],
  excesses: [u32],
  times: ProofOnly<List<Int?>>,
) {
  proved require stores(bytes, excesses, times) and are_right(checkpoints, times)
  claim checkpoints.size == old checkpoints.size + 1 and are_right(checkpoints, times)

  last = checkpoints.last() else Checkpoint {}
  start = checkpoints.size * spacing
  since = bytes[start..start + spacing]
  proof adds_up(bytes, excesses, times, start, start + spacing)
  blanks = since.count(byte => byte == blank_byte)
  excess_count = last.excess_count + u32(since.count(byte => byte == full_byte))
  total = last.total
    + since.sum(byte => Int(byte))
    - blanks * blank_byte
    + excesses[last.excess_count..excess_count].sum(excess => Int(excess))
  last_blank = if blanks == 0 { none } else { since.find_last_where(byte => byte == blank_byte) }
  after_last_blank = if last_blank is some(at) {
    u32(start + at + 1)
  } else {
    last.after_last_blank
  }

  checkpoints.push(Checkpoint { total, excess_count, after_last_blank })
}

// The times in some ranges, one range after another.
spec fn gathered(times: [Int?], ranges: [(u32, u32)]) -> [Int?] {
  decreases ranges.size

  (start, end) = ranges.last() else return []
  earlier = gathered(times, ranges[..ranges.size - 1])
  if start <= end <= times.size { earlier + times[start..end] } else { earlier }
}

// Puts the times in another order. If the ranges cover each once, the result has no spare capacity.
pub simd fn Seconds.reordered(self, ranges: [(u32, u32)]) -> Seconds {
  claim result.all == gathered(@all, ranges)

  var bytes = List<u8>(), excesses = List<u32>()
  bytes.reserve_exact(@bytes.size)
  excesses.reserve_exact(@excesses.size)
  for at, (start, end) in ranges {
    invariant stores(bytes, excesses, gathered(@all, ranges[..at]))

    if ranges.get(at + lookahead) is some(later) { @prefetch_sum(later.0, later.1) }
    bytes.extend(@bytes[start..end])
    proof adds_up(@bytes, @excesses, @all, start, end)
    if not @excesses.is_empty() { excesses.extend(@excesses_in(start, end)) }
  }

  var checkpoints = List<Checkpoint>()
  checkpoints.reserve_exact(@checkpoints.size)
  spec all = gathered(@all, ranges)
  for number in 0..bytes.size / spacing {
    invariant checkpoints.size == number and are_right(checkpoints, all)

    add_checkpoint(edit checkpoints, bytes, excesses, proof_only(all))
  }

  Seconds { bytes, excesses, checkpoints, all: proof_only(all) }
}

// Asks for what `between` will read for a range.
pub inline fn Seconds.prefetch_sum(self, start: Int, end: Int) {
  if end - start <= spacing {
    prefetch_lines(@bytes, start, end)
    if not @excesses.is_empty() { @checkpoints.prefetch(start / spacing - 1) }
  } else {
    prefetch_lines(@bytes, start, start.round_down(spacing) + spacing)
    prefetch_lines(@bytes, end.round_down(spacing), end)
    @checkpoints.prefetch(start / spacing)
    @checkpoints.prefetch(end / spacing - 1)
  }
}

// Asks for the first of what `has_blank` will read for a range.
pub inline fn Seconds.prefetch_search(self, start: Int, end: Int) {
  if end - start <= window_size { return prefetch_lines(@bytes, start, start + window_size) }
  @checkpoints.prefetch(end / spacing)
  first = max(start, end.round_down(spacing))
  prefetch_lines(@bytes, first, first + line_size)
}

// Asks for up to `spacing` bytes.
inline fn prefetch_lines(bytes: [u8], start: Int, end: Int) {
  bytes.prefetch(start)
  bytes.prefetch(end - 1)
  if end - start > line_size {
    for line in 1..spacing / line_size { bytes.prefetch(min(start + line * line_size, end - 1)) }
  }
}

// There's no blank from position `start` up to `end`.
pub spec fn Seconds.has_no_blank(self, start: Int, end: Int) -> Bool {
  every at, time in @all { not (start <= at < end and time is none) }
}

pub inline fn Seconds.has_blank(self, start: Int, end: Int) -> Bool {
  require 0 <= start <= end <= @size()
  claim result == not @has_no_blank(start, end)

  if end - start <= window_size { return has_blank_byte(@bytes, start, end) }

  // The checkpoints on either side of the end often settle it.
  passed = end / spacing
  if passed > 0 and @checkpoints[passed - 1].after_last_blank > start { return true }
  if @checkpoints.get(passed) is some(next) and next.after_last_blank <= end {
    return next.after_last_blank > start
  }

  has_blank_byte(@bytes, max(start, passed * spacing), end)
}

// This reads past the end if it can, which is faster than stopping there.
inline fn has_blank_byte(bytes: [u8], start: Int, end: Int) -> Bool {
  require 0 <= start <= end <= bytes.size
  claim result == bytes[start..end].has(blank_byte)

  var at = start
  while at + window_size <= bytes.size {
    invariant start <= at <= end and not bytes[start..at].has(blank_byte)

    window = bytes[at..at + window_size]
    first_blank = masks.bitmask_x32(k => window[k] == blank_byte).trailing_zeros()
    if at + window_size >= end or first_blank < window_size { return at + first_blank < end }
    at += window_size
  }

  bytes[at..end].has(blank_byte)
}

// Adds up the seconds from position `start` up to `end`, if none of them is blank.
pub inline fn Seconds.between(self, start: Int, end: Int) -> Int {
  require 0 <= start <= end <= @size()
  claim if @has_no_blank(start, end) { result == sum_of(@all[start..end]) }

  if end - start <= spacing { return @add_up(start, end) }
  (first, last) = (start / spacing + 1, end / spacing)
  @add_up(start, first * spacing)
    + (@checkpoints[last - 1].total - @checkpoints[first - 1].total)
    + @add_up(last * spacing, end)
}

// As `between`, but it reads every byte.
inline fn Seconds.add_up(self, start: Int, end: Int) -> Int {
  require 0 <= start <= end <= @size()
  claim if @has_no_blank(start, end) { result == sum_of(@all[start..end]) }

  proof adds_up(@bytes, @excesses, @all, start, end)
  own = @bytes[start..end]
  sum = own.sum(byte => Int(byte))
  if @excesses.is_empty() or not own.has(full_byte) { return sum }
  sum + @excesses_in(start, end).sum(excess => Int(excess))
}

inline fn Seconds.excesses_in(self, start: Int, end: Int) -> [u32] {
  require 0 <= start <= end <= @size()
  claim result == excesses_of(@all[start..end])

  proof adds_up(@bytes, @excesses, @all, start, end)
  @excesses[@excesses_before(start)..][..@bytes[start..end].count(byte => byte == full_byte)]
}

inline fn Seconds.excesses_before(self, end: Int) -> Int {
  require 0 <= end <= @size()
  claim result == long_count(@all[..end])

  passed = end / spacing
  proof adds_up(@bytes, @excesses, @all, passed * spacing, end)
  checkpoint = if passed == 0 { Checkpoint {} } else { @checkpoints[passed - 1] }
  checkpoint.excess_count + @bytes[passed * spacing..end].count(byte => byte == full_byte)
}

// A range's times are its bytes, less its blanks, plus the excesses that were pushed with them.
proof fn adds_up(bytes: [u8], excesses: [u32], times: [Int?], start: Int, end: Int) {
  require stores(bytes, excesses, times), 0 <= start <= end <= times.size

  spec first = long_count(times[..start])
  spec last = long_count(times[..end])
  claim last == first + bytes[start..end].count(byte => byte == full_byte)
  claim last <= excesses.size and excesses[first..last] == excesses_of(times[start..end])
  claim blanks_in(times[start..end]) == bytes[start..end].count(byte => byte == blank_byte)
  claim sum_of(times[start..end])
    == bytes[start..end].sum(byte => Int(byte))
      - blanks_in(times[start..end]) * blank_byte
      + excesses[first..last].sum(excess => Int(excess))

  prove excesses
    == excesses_of(times[..start]) + excesses_of(times[start..end]) + excesses_of(times[end..])
  all_adds_up(bytes[start..end], times[start..end])
}

proof fn all_adds_up(bytes: [u8], times: [Int?]) {
  require bytes.size == times.size, every at, time in times { bytes[at] == byte_of(time) }
  decreases times.size
  claim long_count(times) == bytes.count(byte => byte == full_byte)
  claim blanks_in(times) == bytes.count(byte => byte == blank_byte)
  claim sum_of(times)
    == bytes.sum(byte => Int(byte)) - blanks_in(times) * blank_byte + excesses_of(times).sum()

  if times.size > 0 {
    all_adds_up(bytes[..times.size - 1], times[..times.size - 1])
  }
}
