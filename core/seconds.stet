// The seconds that timed trips spent on their segments, with the trips laid end to end. Most take a
// byte, and so does a blank. Any range of them can be added up, or searched for a blank, without
// reading it all.

import masks

pub const max_seconds = 86_400

// A byte with this value stands for at least so many seconds, and the rest are among the excesses.
const full_byte: u8 = 254
const blank_byte: u8 = 255

// How many segments there are from one checkpoint to the next.
const spacing = 256

// How many bytes one comparison searches for a blank.
const window_size = 32

// What the segments before some position add up to, and how many have an excess or are blank.
data Checkpoint { total: Int = 0, excess_count: u32 = 0, blank_count: u32 = 0 }

pub type Seconds {
  bytes: List<u8> = [],
  excesses: List<u32> = [],
  // There's one after each `spacing` segments.
  checkpoints: List<Checkpoint> = [],
  total: Int = 0,
  pub readonly blank_count: Size = 0,
  // Every time that was pushed.
  pub readonly all: ProofOnly<List<Int?>> = proof_only([]),
}
  claim @bytes.size == @all.size and every at, time in @all { @bytes[at] == byte_of(time) }
  claim @excesses.size == long_count(@all) and @total == sum_of(@all)
  claim @blank_count == blanks_in(@all)
  claim every at, time in @all {
    if (time else 0) >= full_byte {
      long_count(@all[..at]) < @excesses.size
        and @excesses[long_count(@all[..at])] == (time else 0) - full_byte
    }
  }
  claim @checkpoints.size == @all.size / spacing and every number, checkpoint in @checkpoints {
    passed = @all[..(number + 1) * spacing]
    checkpoint.total == sum_of(passed)
      and checkpoint.excess_count == long_count(passed)
      and checkpoint.blank_count == blanks_in(passed)
  }

spec fn byte_of(time: Int?) -> Int {
  seconds = time else return blank_byte
  min(seconds, full_byte)
}

spec fn sum_of(times: [Int?]) -> Int { times.sum(time => time else 0) }

spec fn long_count(times: [Int?]) -> Int { times.count(time => (time else 0) >= full_byte) }

spec fn blanks_in(times: [Int?]) -> Int { times.count(time => time is none) }

pub fn Seconds.new() -> Seconds {
  claim result.all.size == 0

  Seconds {}
}

pub fn Seconds.size(self) -> Size { @bytes.size }

pub fn Seconds.size_in_bytes(self) -> Int {
  @bytes.size + 4 * @excesses.size + 16 * @checkpoints.size
}

pub inline fn Seconds.push(edit self, time: Int?) {
  require 0 <= (time else 0) <= max_seconds
  claim @all == old @all + [time]

  @all = proof_only(@all + [time])
  if time is some(seconds) {
    @bytes.push(u8(min(seconds, full_byte)))
    if seconds >= full_byte { @excesses.push(u32(seconds - full_byte)) }
    @total += seconds
  } else {
    @bytes.push(blank_byte)
    @blank_count += 1
  }

  if @bytes.size % spacing == 0 {
    @checkpoints.push(Checkpoint {
      total: @total,
      excess_count: u32(@excesses.size),
      blank_count: u32(@blank_count),
    })
  }
}

pub fn Seconds.shrink_to_fit(edit self) {
  claim @all == old @all

  @bytes.shrink_to_fit()
  @excesses.shrink_to_fit()
  @checkpoints.shrink_to_fit()
}

// Asks for the first of what `between` and `is_clear` will read for a range.
pub inline fn Seconds.prefetch(self, start: Int, end: Int) {
  @bytes.prefetch(start)
  @bytes.prefetch(max(end, start + window_size) - 1)
  if end - start > spacing or not @excesses.is_empty() {
    @checkpoints.prefetch(start / spacing - 1)
  }

  if end - start > spacing { @checkpoints.prefetch(end / spacing - 1) }
}

// There's no blank from position `start` up to `end`.
pub spec fn Seconds.has_times(self, start: Int, end: Int) -> Bool {
  every at, time in @all { not (start <= at < end and time is none) }
}

pub inline fn Seconds.is_clear(self, start: Int, end: Int) -> Bool {
  require 0 <= start <= end <= @size()
  claim result == @has_times(start, end)

  if end <= start + window_size <= @size() {
    window = @bytes[start..start + window_size]
    return masks.bitmask_x32(k => window[k] == blank_byte).trailing_zeros() >= end - start
  }

  if end - start <= spacing { return not @bytes[start..end].has(blank_byte) }
  (first, last) = (start / spacing + 1, end / spacing)
  @checkpoints[first - 1].blank_count == @checkpoints[last - 1].blank_count
    and not @bytes[start..first * spacing].has(blank_byte)
    and not @bytes[last * spacing..end].has(blank_byte)
}

// Adds up the seconds from position `start` up to `end`, if none of them is blank.
pub inline fn Seconds.between(self, start: Int, end: Int) -> Int {
  require 0 <= start <= end <= @size()
  claim if @has_times(start, end) { result == sum_of(@all[start..end]) }

  if end - start <= spacing { return @add_up(start, end) }
  (first, last) = (start / spacing + 1, end / spacing)
  @add_up(start, first * spacing)
    + (@checkpoints[last - 1].total - @checkpoints[first - 1].total)
    + @add_up(last * spacing, end)
}

// As `between`, but it reads every byte.
inline fn Seconds.add_up(self, start: Int, end: Int) -> Int {
  require 0 <= start <= end <= @size()
  claim if @has_times(start, end) { result == sum_of(@all[start..end]) }

  own = @bytes[start..end]
  sum = own.sum(byte => Int(byte))
  if not own.has(full_byte) { return sum }
  excesses = @excesses[@excesses_before(start)..][..own.count(byte => byte == full_byte)]
  sum + excesses.sum(excess => Int(excess))
}

inline fn Seconds.excesses_before(self, end: Int) -> Int {
  require 0 <= end <= @size()
  claim result == long_count(@all[..end])

  passed = end / spacing
  checkpoint = if passed == 0 { Checkpoint {} } else { @checkpoints[passed - 1] }
  checkpoint.excess_count + @bytes[passed * spacing..end].count(byte => byte == full_byte)
}
