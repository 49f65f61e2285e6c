// The seconds that timed trips spent on their segments, with the trips laid end to end. Most take a
// byte, and any range of them can be added up without reading it all.

pub const max_seconds = 86_400

// A byte with this value stands for at least so many seconds, and the rest are among the excesses.
const full_byte: u8 = 255

// How many segments there are from one checkpoint to the next.
const spacing = 128

// What the segments before some position add up to, and how many of them have an excess.
data Checkpoint { total: Int = 0, excess_count: Size = 0 }

pub type Seconds {
  bytes: List<u8> = [],
  excesses: List<u32> = [],
  // There's one after each `spacing` segments.
  checkpoints: List<Checkpoint> = [],
  total: Int = 0,
}

pub fn Seconds.new() -> Seconds { Seconds {} }

pub fn Seconds.size(self) -> Size { @bytes.size }

pub fn Seconds.size_in_bytes(self) -> Int {
  @bytes.size + 4 * @excesses.size + 16 * @checkpoints.size
}

pub inline fn Seconds.push(edit self, time: Int) {
  require 0 <= time <= max_seconds

  @bytes.push(u8(min(time, full_byte)))
  if time >= full_byte { @excesses.push(u32(time - full_byte)) }
  @total += time
  if @bytes.size % spacing == 0 {
    @checkpoints.push(Checkpoint { total: @total, excess_count: @excesses.size })
  }
}

pub fn Seconds.shrink_to_fit(edit self) {
  @bytes.shrink_to_fit()
  @excesses.shrink_to_fit()
  @checkpoints.shrink_to_fit()
}

// Asks for what `between` will read for a range that starts or ends at a position.
pub inline fn Seconds.prefetch(self, at: Int) {
  @checkpoints.prefetch(at / spacing - 1)
  @bytes.prefetch(at - at % spacing)
  @bytes.prefetch(at - at % spacing / 2)
  @bytes.prefetch(at)
}

// Adds up the seconds from position `start` up to `end`.
pub inline fn Seconds.between(self, start: Int, end: Int) -> Int {
  require 0 <= start <= end <= @size()

  @before(end) - @before(start)
}

inline fn Seconds.before(self, end: Int) -> Int {
  require 0 <= end <= @size()

  passed = end / spacing
  checkpoint = if passed == 0 { Checkpoint {} } else { @checkpoints[passed - 1] }
  since = @bytes[passed * spacing..end]
  excess_count = checkpoint.excess_count + since.count(byte => byte == full_byte)
  checkpoint.total
    + since.sum(byte => Int(byte))
    + @excesses[checkpoint.excess_count..excess_count].sum(excess => Int(excess))
}
