// A list of small numbers, called choices, that's stored as runs, and can count a choice in any of
// its prefixes without being unpacked.
//
// The bytes are laid out as follows. Numbers are little-endian u32s unless it says otherwise.
//
//     checkpoint_count
//     length_bits        one byte
//     positions          for each checkpoint, how many items come before it
//     counts             for each checkpoint, how many of those items are each choice
//     runs               each is a choice and then its length less one, in a fixed number of bits
//
// The fixed width lets a scan decode runs with no branch. A run that's too long for it is split.
// A checkpoint stands before each block of runs but the first, so that a scan stays in one block.

// A run is read by one 8-byte load, so this many bytes of anything have to follow the last list.
pub const padding = 8

const header_size = 5

// What's left of an 8-byte load that starts at the last bit of a byte.
const max_run_bits = 57

// A checkpoint has a count for each choice, so blocks grow with the choices to keep its share even.
const block_runs_per_choice = 8

pub data Run { choice: u32, length: u32 }

// Appends the runs, each of which has at least one item, and a choice below `choice_count`.
pub fn write(edit out: List<u8>, runs: [Run], choice_count: Size) {
  choice_bits = bits_for(choice_count)
  length_bits = best_length_bits(runs, choice_bits)
  pieces = split(runs, 1 << length_bits)
  block_size = block_runs_per_choice * choice_count

  var positions = List<u32>(), rows = List<u32>()
  var counts = List.filled(choice_count, u32(0)), position: u32 = 0
  for first in block_size..pieces.size by max(block_size, 1) {
    for run in pieces[first - block_size..first] {
      counts[run.choice] += run.length
      position += run.length
    }

    positions.push(position)
    rows.extend(counts)
  }

  out.put_le32(u32(positions.size))
  out.push(u8(length_bits))
  out.put_le32s(positions, number => number)
  out.put_le32s(rows, number => number)
  pack(edit out, pieces, choice_bits, choice_bits + length_bits)
}

// The bits that it takes to write any number below `limit`.
fn bits_for(limit: Int) -> Int {
  if limit <= 1 { 0 } else { u64(limit - 1).bit_width() }
}

// Narrow lengths split more runs, and wide ones waste bits on the short runs, so this tries each.
fn best_length_bits(runs: [Run], choice_bits: Int) -> Int {
  longest = runs.max_by(run => run.length)?.length else return 0

  // A run also costs its share of a checkpoint.
  overhead = choice_bits + 32 / block_runs_per_choice
  var best = 0, best_cost = Int.max_value()
  for bits in 0..=min(bits_for(longest), max_run_bits - choice_bits) {
    cost = (runs.size + runs.sum(run => Int(run.length - 1) >> bits)) * (bits + overhead)
    if cost <= best_cost { (best, best_cost) = (bits, cost) }
  }

  best
}

fn split(runs: [Run], max_length: Int) -> List<Run> {
  var pieces = List<Run>()
  pieces.reserve(runs.size)
  for run in runs {
    var left = run.length
    while left > max_length {
      pieces.push(Run { choice: run.choice, length: u32(max_length) })
      left -= u32(max_length)
    }

    pieces.push(Run { choice: run.choice, length: left })
  }

  pieces
}

fn pack(edit out: List<u8>, runs: [Run], choice_bits: Int, run_bits: Int) {
  var pending: u64 = 0, pending_bits = 0
  for run in runs {
    pending |= ((u64(run.length - 1) << choice_bits) | u64(run.choice)) << pending_bits
    pending_bits += run_bits
    while pending_bits >= 8 {
      out.push(u8.wrap(pending))
      pending >>= 8
      pending_bits -= 8
    }
  }

  if pending_bits > 0 { out.push(u8(pending)) }
}

// A view of what `write` wrote, for a list that isn't empty.
pub type Runs {
  bytes: [u8],
  choice_count: u32,
  checkpoint_count: u32,
  choice_bits: Int where 0 <= it <= 32,
  run_bits: Int where 0 <= it <= max_run_bits,
}

// A place between two runs: its bit in the bytes, and the number of items before it.
type Place { bit: Int, position: Int }

// `bytes` starts with the list, and may go on past its end.
pub inline fn Runs.new(bytes: [u8], choice_count: u32) -> Runs {
  choice_bits = bits_for(choice_count)
  run_bits = choice_bits + bytes[4]
  Runs { bytes, choice_count, checkpoint_count: bytes.load_le32(0), choice_bits, run_bits }
}

// Returns how often a choice comes before `start`, and how often before `end`.
pub inline fn Runs.ranks(self, choice: u32, start: u32, end: u32) -> (Int, Int) {
  require start <= end

  block = @block_of(start, 0)
  var place = @start_of(block), count = @count_before(block, choice)
  before_start = @scan(edit place, edit count, choice, start)

  // Ranges narrow quickly, so the end is usually a little further on in the same block.
  if block < @checkpoint_count and @checkpoint_position(block) <= end {
    end_block = @block_of(end, block)
    place = @start_of(end_block)
    count = @count_before(end_block, choice)
  }

  (before_start, @scan(edit place, edit count, choice, end))
}

// Returns how often each choice comes from `start` up to `end`.
pub fn Runs.counts(self, start: u32, end: u32) -> List<Int> {
  require start <= end

  var counts = List.filled(@choice_count, 0)
  @add_ranks(edit counts, end, 1)
  @add_ranks(edit counts, start, -1)
  counts
}

// Adds `sign` times the number of items before `target` that are each choice.
inline fn Runs.add_ranks(self, edit counts: [Int], target: u32, sign: Int) {
  block = @block_of(target, 0)
  for choice in 0..@choice_count { counts[choice] += sign * @count_before(block, choice) }

  var place = @start_of(block)
  while place.position < target {
    (choice, length) = @run_at(place.bit)
    counts[choice] += sign * min(length, target - place.position)
    place = Place { bit: place.bit + @run_bits, position: place.position + length }
  }
}

// Moves to the run that reaches `target`, and returns how often the choice comes before `target`.
inline fn Runs.scan(self, edit place: Place, edit count: Int, choice: u32, target: u32) -> Int {
  loop {
    (found, length) = @run_at(place.bit)
    matches = Int(found == choice)
    if place.position + length >= target { return count + matches * (target - place.position) }
    count += matches * length
    place = Place { bit: place.bit + @run_bits, position: place.position + length }
  }
}

// Returns a run's choice and its length.
inline fn Runs.run_at(self, bit: Int) -> (Int, Int) {
  run = Int((@bytes.load_le64(bit >> 3) >> (bit & 7)) & ((u64(1) << @run_bits) - 1))
  (run & ((1 << @choice_bits) - 1), (run >> @choice_bits) + 1)
}

// Returns the last block that starts at or before `position`, which is `first` or a later one.
inline fn Runs.block_of(self, position: u32, first: Int) -> Int {
  var block = first, candidates = @checkpoint_count - first + 1
  while candidates > 1 {
    half = candidates >> 1
    block += half * Int(@checkpoint_position(block + half - 1) <= position)
    candidates -= half
  }

  block
}

inline fn Runs.checkpoint_position(self, checkpoint: Int) -> u32 {
  @bytes.load_le32(header_size + 4 * checkpoint)
}

inline fn Runs.start_of(self, block: Int) -> Place {
  runs_at = header_size + 4 * Int(@checkpoint_count) * (Int(@choice_count) + 1)
  Place {
    bit: 8 * runs_at + block * block_runs_per_choice * @choice_count * @run_bits,
    position: if block == 0 { 0 } else { @checkpoint_position(block - 1) },
  }
}

inline fn Runs.count_before(self, block: Int, choice: u32) -> Int {
  if block == 0 { return 0 }
  @bytes.load_le32(header_size + 4 * (@checkpoint_count + (block - 1) * @choice_count + choice))
}
