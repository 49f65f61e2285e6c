// The reaches of the timed stretches, by rank. It counts or finds those of a range that reach a
// position, without reading them all.
//
// A street's table in reaches.stet is faster. But one of those for all streets would take up to a
// second byte for each stretch, where this takes half a bit.

import masks
import ./streets { max_street_size }

// Reaches are compared a block at a time.
const block_size = 64

// How many stretches there are from one checkpoint to the next.
const spacing = 8192

// For each position, how many of the stretches before some rank reach at least that far.
type Checkpoint = [u32; max_street_size]

pub type Tally {
  // A byte for each stretch, and then zeros to fill the last block.
  bytes: List<u8>,
  // There's one after each `spacing` bytes.
  checkpoints: List<Checkpoint>,
}

pub fn Tally.new(reaches: [u8]) -> Tally {
  require reaches.all(reach => reach < max_street_size)

  bytes = List.filled_by(reaches.size.round_up(block_size), rank => reaches.get(rank) else 0)
  var checkpoints = List<Checkpoint>(), stopped = [u32(0); max_street_size]
  for number in 0..bytes.size / spacing {
    for reach in bytes[number * spacing..(number + 1) * spacing] { stopped[reach] += 1 }
    var checkpoint = stopped
    for position in reverse 1..max_street_size { checkpoint[position - 1] += checkpoint[position] }
    checkpoints.push(checkpoint)
  }

  checkpoints.shrink_to_fit()
  Tally { bytes, checkpoints }
}

pub fn Tally.size_in_bytes(self) -> Int { @bytes.size + 4 * max_street_size * @checkpoints.size }

inline fn count_reaching(bytes: [u8], position: u8) -> Int {
  bytes.count(reach => reach >= position)
}

// How many of the stretches with ranks from `start` up to `end` reach a position.
pub simd fn Tally.count(self, start: u32, end: u32, position: u8) -> Int {
  if position == 0 { return end - start }
  if end - start <= spacing / 2 { return count_reaching(@bytes[start..end], position) }
  @before(end, position) - @before(start, position)
}

// Counts forward or backward from the nearest checkpoint.
inline fn Tally.before(self, end: Int, position: u8) -> Int {
  nearest = min((end + spacing / 2) / spacing, @checkpoints.size)
  at = nearest * spacing
  between = count_reaching(@bytes[min(at, end)..max(at, end)], position)
  @noted(nearest, position) + if at <= end { between } else { -between }
}

// How many of the first `passed * spacing` stretches reach a position.
inline fn Tally.noted(self, passed: Int, position: u8) -> Int {
  if passed == 0 { 0 } else { @checkpoints[passed - 1][position] }
}

// Reports the rank and the reach of each stretch that `count` counts, in order.
pub inline fn Tally.each(self, start: u32, end: u32, position: u8, report: fn(Int, u8)) {
  var at = Int(start)
  while at < end {
    decreases end - at

    // This skips the cars that left the street earlier, which may be nearly all of them.
    passed = at / spacing
    skipped = (end / spacing - passed).partition_point(more => {
      @noted(passed + more + 1, position) == @noted(passed, position)
    })

    stop = min((passed + skipped + 1) * spacing, end)
    @scan(max(at, (passed + skipped) * spacing), stop, position, report)
    at = stop
  }
}

inline fn Tally.scan(self, start: Int, end: Int, position: u8, report: fn(Int, u8)) {
  for first in start.round_down(block_size)..end by block_size {
    block = @bytes[first..first + block_size]
    var found = masks.bitmask_x64(k => block[k] >= position)
    found &= u64.max_value() <<% max(start - first, 0)
    found &= u64.max_value() >> max(first + block_size - end, 0)
    while found != 0 {
      k = masks.first_set_bit(found)
      report(first + k, block[k])
      found = masks.clear_first_set_bit(found)
    }
  }
}
