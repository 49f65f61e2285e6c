// The seconds that timed trips spent on their segments, with the trips laid end to end. Most take a
// byte, and any range of them can be added up without reading it all.

pub const max_seconds = 86_400

// A byte with this value stands for at least so many seconds, and the rest are among the excesses.
const full_byte: u8 = 255

// How many segments there are from one checkpoint to the next.
const spacing = 128

// What the segments before some position add up to, and how many of them have an excess.
data Checkpoint { total: Int = 0, excess_count: Size = 0 }

pub type Seconds {
  bytes: List<u8> = [],
  excesses: List<u32> = [],
  // There's one after each `spacing` segments.
  checkpoints: List<Checkpoint> = [],
  total: Int = 0,
  // Every time that was pushed.
  pub readonly all: ProofOnly<List<Int>> = proof_only([]),
}
  claim @bytes.size == @all.size and every at, time in @all { @bytes[at] == min(time, full_byte) }
  claim @excesses.size == long_count(@all) and @total == @all.sum()
  claim every at, time in @all {
    if time >= full_byte {
      long_count(@all[..at]) < @excesses.size
        and @excesses[long_count(@all[..at])] == time - full_byte
    }
  }
  claim @checkpoints.size == @all.size / spacing and every number, checkpoint in @checkpoints {
    passed = @all[..(number + 1) * spacing]
    checkpoint.total == passed.sum() and checkpoint.excess_count == long_count(passed)
  }

spec fn long_count(times: [Int]) -> Int { times.count(time => time >= full_byte) }

pub fn Seconds.new() -> Seconds {
  claim result.all.size == 0

  Seconds {}
}

pub fn Seconds.size(self) -> Size { @bytes.size }

pub fn Seconds.size_in_bytes(self) -> Int {
  @bytes.size + 4 * @excesses.size + 16 * @checkpoints.size
}

pub inline fn Seconds.push(edit self, time: Int) {
  require 0 <= time <= max_seconds
  claim @all == old @all + [time]

  @all = proof_only(@all + [time])
  @bytes.push(u8(min(time, full_byte)))
  if time >= full_byte { @excesses.push(u32(time - full_byte)) }
  @total += time
  if @bytes.size % spacing == 0 {
    @checkpoints.push(Checkpoint { total: @total, excess_count: @excesses.size })
  }
}

pub fn Seconds.shrink_to_fit(edit self) {
  claim @all == old @all

  @bytes.shrink_to_fit()
  @excesses.shrink_to_fit()
  @checkpoints.shrink_to_fit()
}

// Asks for what `between` will read for a range that starts or ends at a position.
pub inline fn Seconds.prefetch(self, at: Int) {
  @checkpoints.prefetch(at / spacing - 1)
  @bytes.prefetch(at - at % spacing)
  @bytes.prefetch(at - at % spacing / 2)
  @bytes.prefetch(at)
}

// Adds up the seconds from position `start` up to `end`.
pub inline fn Seconds.between(self, start: Int, end: Int) -> Int {
  require 0 <= start <= end <= @size()
  claim result == @all[start..end].sum()

  @before(end) - @before(start)
}

inline fn Seconds.before(self, end: Int) -> Int {
  require 0 <= end <= @size()
  claim result == @all[..end].sum()

  passed = end / spacing
  proof @adds_up(passed * spacing, end)
  checkpoint = if passed == 0 { Checkpoint {} } else { @checkpoints[passed - 1] }
  since = @bytes[passed * spacing..end]
  excess_count = checkpoint.excess_count + since.count(byte => byte == full_byte)
  checkpoint.total
    + since.sum(byte => Int(byte))
    + @excesses[checkpoint.excess_count..excess_count].sum(excess => Int(excess))
}

// A range's times are its bytes plus the excesses that were pushed with them.
proof fn Seconds.adds_up(self, start: Int, end: Int) {
  require 0 <= start <= end <= @all.size
  decreases end - start

  spec first = long_count(@all[..start])
  spec last = long_count(@all[..end])
  claim last == first + @bytes[start..end].count(byte => byte == full_byte)
  claim first <= last <= @excesses.size
  claim @all[..end].sum()
    == @all[..start].sum()
      + @bytes[start..end].sum(byte => Int(byte))
      + @excesses[first..last].sum(excess => Int(excess))

  if start < end { @adds_up(start, end - 1) }
}
