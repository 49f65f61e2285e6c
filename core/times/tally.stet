// The reaches of the timed stretches, by rank, and which of them begin a trip. It counts or finds
// those of a range that reach a position, without reading them all.
//
// A street's table in reaches.stet is faster. But one of those for all streets would take up to a
// second byte for each stretch, where this takes half a bit.

import masks
import ../streets { max_street_size }

// Reaches are compared a block at a time.
const block_size = 64

// How many stretches there are from one checkpoint to the next.
const spacing = 8192

// How many stretches there are from one count of first stretches to the next.
const first_spacing = 512

// A stretch's byte is twice its reach, plus 1 if it's the first of its trip.
pub inline fn byte_for(reach: u8, begins_trip: Bool) -> u8 { 2 * reach + u8(begins_trip) }

inline fn reach_of(byte: u8) -> u8 { byte >> 1 }

inline fn is_first(byte: u8) -> Bool { (byte & 1) == 1 }

// For each position, how many of the stretches before some rank reach at least that far.
type Checkpoint = [u32; max_street_size]

const checkpoint_bytes = 4 * max_street_size

pub type Tally {
  // A byte for each stretch, and then zeros to fill the last block.
  pub readonly bytes: List<u8>,
  // There's one after each `spacing` bytes.
  checkpoints: List<Checkpoint>,
  // For each `first_spacing` bytes, how many first stretches come before them.
  earlier_firsts: List<u32>,
}
  claim are_right(@checkpoints, @bytes)

spec fn reaching(bytes: [u8], position: Int) -> Int { bytes.count(byte => byte / 2 >= position) }

spec fn are_right(checkpoints: [Checkpoint], bytes: [u8]) -> Bool {
  checkpoints.size * spacing <= bytes.size and every number, checkpoint in checkpoints {
    every position in 0..max_street_size {
      checkpoint[position] == reaching(bytes[..(number + 1) * spacing], position)
    }
  }
}

// It's given each stretch's byte.
pub simd fn Tally.new(given: [u8]) -> Tally {
  claim given.is_prefix_of(result.bytes)

  var bytes = List.filled(given.size.round_up(block_size), u8(0))
  bytes[..given.size].copy_from(given)

  var checkpoints = List<Checkpoint>(), stopped = [u32(0); max_street_size]
  for number in 0..bytes.size / spacing {
    invariant checkpoints.size == number and are_right(checkpoints, bytes)

    for at in number * spacing..(number + 1) * spacing { stopped[reach_of(bytes[at])] += 1 }
    checkpoints.push(counts_from(stopped, proof_only(bytes[..(number + 1) * spacing].list())))
  }

  var earlier_firsts = List.filled(bytes.size.ceil_div(first_spacing), u32(0))
  for at in 1..earlier_firsts.size {
    passed = bytes[(at - 1) * first_spacing..at * first_spacing]
    earlier_firsts[at] = earlier_firsts[at - 1] + u32(passed.count(is_first))
  }

  checkpoints.shrink_to_fit()
  Tally { bytes, checkpoints, earlier_firsts }
}

spec fn has_counts(stopped: [u32], bytes: [u8]) -> Bool {
  stopped.size == max_street_size and every reach in 0..max_street_size {
    stopped[reach] == bytes.count(byte => byte / 2 == reach)
  }
}

// `stopped` says how many stretches have each reach.
fn counts_from(stopped: [u32], bytes: ProofOnly<List<u8>>) -> Checkpoint {
  proved require has_counts(stopped, bytes)
  claim every position in 0..max_street_size { result[position] == reaching(bytes, position) }

  var checkpoint = [u32(0); max_street_size], total: u32 = 0
  for position in reverse 0..max_street_size {
    invariant total == reaching(bytes, position)

    total += stopped[position]
    checkpoint[position] = total
  }

  checkpoint
}

pub fn Tally.size_in_bytes(self) -> Int {
  @bytes.size + checkpoint_bytes * @checkpoints.size + 4 * @earlier_firsts.size
}

inline fn count_reaching(bytes: [u8], position: u8) -> Int {
  bytes.count(byte => reach_of(byte) >= position)
}

// How many of the stretches with ranks from `start` up to `end` reach a position.
pub simd fn Tally.count(self, start: u32, end: u32, position: u8) -> Int {
  require start <= end <= @bytes.size, position < max_street_size
  claim result == reaching(@bytes[start..end], position)

  if position == 0 { return end - start }
  if end - start <= spacing / 2 { return count_reaching(@bytes[start..end], position) }
  @before(end, position) - @before(start, position)
}

// Counts forward or backward from the nearest checkpoint.
inline fn Tally.before(self, end: Int, position: u8) -> Int {
  claim result == reaching(@bytes[..end], position)

  nearest = min((end + spacing / 2) / spacing, @checkpoints.size)
  at = nearest * spacing
  between = count_reaching(@bytes[min(at, end)..max(at, end)], position)
  @noted(nearest, position) + if at <= end { between } else { -between }
}

// How many of the first `passed * spacing` stretches reach a position.
inline fn Tally.noted(self, passed: Int, position: u8) -> Int {
  if passed == 0 { 0 } else { @checkpoints[passed - 1][position] }
}

// `index` is how many stretches of the same kind, first or not, come before this one.
pub data Found { reach: u8, is_first: Bool, index: Int }

// Reports each stretch that `count` counts, in order.
pub inline fn Tally.each(self, start: u32, end: u32, position: u8, report: fn(Found)) {
  var at = Int(start)
  while at < end {
    decreases end - at

    // This skips the cars that left the street earlier, which may be nearly all of them.
    passed = at / spacing
    skipped = (end / spacing - passed).partition_point(more => {
      @noted(passed + more + 1, position) == @noted(passed, position)
    })

    at = max(at, (passed + skipped) * spacing)
    stop = min((passed + skipped + 1) * spacing, end)
    if at < stop { @scan(at, stop, position, report) }
    at = stop
  }
}

inline fn Tally.scan(self, start: Int, end: Int, position: u8, report: fn(Found)) {
  lowest = start.round_down(block_size)
  var earlier = @earlier_firsts[lowest / first_spacing]
    + @bytes[lowest.round_down(first_spacing)..lowest].count(is_first)
  for at in lowest..end by block_size {
    block = @bytes[at..at + block_size]
    firsts = masks.bitmask_x64(k => is_first(block[k]))
    var wanted = masks.bitmask_x64(k => reach_of(block[k]) >= position)
    wanted &= u64.max_value() <<% max(start - at, 0)
    wanted &= u64.max_value() >> max(at + block_size - end, 0)
    while wanted != 0 {
      k = masks.first_set_bit(wanted)
      firsts_before = earlier + (firsts & ((u64(1) << k) - 1)).count_ones()
      index = if is_first(block[k]) { firsts_before } else { at + k - firsts_before }
      report(Found { reach: reach_of(block[k]), is_first: is_first(block[k]), index })
      wanted = masks.clear_first_set_bit(wanted)
    }

    earlier += firsts.count_ones()
  }
}
