// Each segment's record of the turns that were taken from it, as runs of stretches. A stretch
// that's on the segment and in none of its runs went straight on, and keeps its number as it does
// so.
//
// A record is laid out as follows. Numbers are little-endian u32s unless it says otherwise.
//
//     visit_count    how many stretches include the segment
//     entered        how many stretches began at or before its place
//     base           what has been taken off the start of every run
//     table          the number of its street's table of reaches, or `no_table`
//     position       one byte: where it is in its street
//     runs_start     five bytes: where in the record its runs start
//     exits          for each, in order of the next segment:
//         next           that segment, or `outside`
//         arrival        the number of the first stretch that this turn began
//         shape          one byte: how its runs are packed
//         runs_end       five bytes: where they end, and the next exit's runs start
//     runs
//
// Cars that take the same turn stay in order, so a turn maps a range of stretches to another range.

import hint
import ./layout { District, Layout }
import ./network { Segment, outside }
import ./reaches { Table }
import ./runs { Run, Runs }

const header_size = 22
const exit_size = 14
const prefetched_lines = 3
const no_table: u32 = 0xffff_ffff

// A table takes a byte for each stretch, so it would dwarf the runs of a street where they're long.
const max_stretches_per_run = 16

// For each segment, where its record starts. Those that nobody drove share an empty one.
pub type Records { starts: List<Size>, tables: List<Table>, bytes: List<u8> }

// The `count` stretches that are on a segment and have numbers from `start` up to `end`.
pub data Visits { segment: Segment, start: u32, end: u32, count: u32 }

// One district's records and tables, with the segment and the start of each record.
pub type Written {
  starts: List<(Segment, Size)> = [],
  tables: List<Table> = [],
  bytes: List<u8> = [],
}

// `exits` has the rank of each stretch's exit, for the district's stretches in order.
pub fn write(layout: Layout, district: District, exits: [u32]) -> Written {
  (runs, bounds) = runs_by_exit(district, exits)
  var written = Written {}, exit_reaches = List.filled(bounds.size, u8(0))
  for street in district.streets.0..district.streets.1 {
    (start, end) = (layout.streets.bounds[street], layout.streets.bounds[street + 1])
    (first, last) = (layout.stretches_before(start), layout.stretches_before(end))
    if first == last { continue }

    own_exits = layout.exits.bounds[start..end + 1].map(rank => rank - district.exits.0)
    run_count = bounds[own_exits[end - start]] - bounds[own_exits[0]]
    var table = no_table
    if end - start > 1 and last - first <= max_stretches_per_run * Int(run_count) {
      for position in 0..end - start {
        exit_reaches[own_exits[position]..own_exits[position + 1]].fill(u8(position))
      }

      own = exits[first - district.stretches.0..last - district.stretches.0]
      own_reaches = own.map(rank => exit_reaches[rank - district.exits.0])
      table = u32(written.tables.size)
      written.tables.push(reaches.write(edit written.bytes, own_reaches, first, end - start))
    }

    var left = first
    for position in 0..end - start {
      place = start + position
      header = Header {
        visit_count: layout.stretches_before(place + 1) - left,
        table,
        position: u8(position),
      }

      own_bounds = bounds[own_exits[position]..own_exits[position + 1] + 1]
      written.starts.push((layout.streets.segments[place], written.bytes.size))
      write_record(edit written.bytes, layout, place, header, runs, own_bounds)
      for run in runs[own_bounds[0]..own_bounds[own_bounds.size - 1]] { left += run.length }
    }
  }

  written
}

type Header { visit_count: u32, table: u32, position: u8 }

// The district's exit n has the runs from `bounds[n]` up to `bounds[n + 1]`.
fn runs_by_exit(district: District, exits: [u32]) -> (List<Run>, List<u32>) {
  // Runs are too irregular to branch on, so every stretch is noted, and only a run's first is kept.
  var starts = List.filled(exits.size + 1, u32(0)), count = min(1, exits.size)
  for at in 1..exits.size {
    starts[count] = u32(at)
    count += Int(exits[at] != exits[at - 1])
  }

  starts[count] = u32(exits.size)
  var bounds = List.filled(district.exits.1 - district.exits.0 + 1, u32(0))
  for start in starts[..count] { bounds[exits[start] - district.exits.0] += 1 }
  for at in 1..bounds.size { bounds[at] += bounds[at - 1] }

  var runs = List.filled(count, Run { start: 0, length: 0 })
  for at in reverse 0..count {
    start = starts[at]
    edit bound = bounds[exits[start] - district.exits.0]
    bound -= 1
    runs[bound] = Run { start: district.stretches.0 + start, length: starts[at + 1] - start }
  }

  (runs, bounds)
}

fn write_record(
  edit out: List<u8>,
  layout: Layout,
  place: u32,
  header: Header,
  all_runs: [Run],
  bounds: [u32],
) {
  record = out.size
  exit_count = bounds.size - 1
  entered = layout.stretches_before(place + 1)
  var base = entered
  for first in bounds[..exit_count] { base = min(base, all_runs[first].start) }

  out.grow_by(header_size + exit_size * exit_count, 0)
  out.store_le32(record, header.visit_count)
  out.store_le32(record + 4, entered)
  out.store_le32(record + 8, base)
  out.store_le32(record + 12, header.table)
  out[record + 16] = header.position
  store_end(edit out, record, header_size)

  for exit in 0..exit_count {
    number = layout.exits.numbers[layout.exits.bounds[place] + exit]
    turn = layout.turns[number]
    at = header_size + exit_size * exit
    out.store_le32(record + at, turn.to)
    if not turn.is_end() {
      out.store_le32(record + at + 4, layout.firsts[layout.entries.ranks[number]])
    }

    shape = runs.write(edit out, all_runs[bounds[exit]..bounds[exit + 1]], base)
    out[record + at + 8] = shape
    store_end(edit out, record, at + exit_size)
  }
}

// Stores the record's size so far in the five bytes before its offset `before`.
inline fn store_end(edit out: [u8], record: Size, before: Int) {
  size = out.size - record
  out[record + before - 5] = u8.wrap(size)
  out.store_le32(record + before - 4, u32(size >> 8))
}

// Joins the records and tables of all the districts.
pub fn Records.new(segment_count: Size, districts: [Written]) -> Records {
  var starts = List.filled(segment_count, Size(0)), tables = List<Table>(), bytes = List<u8>()
  padding = max(runs.padding, reaches.padding)
  bytes.reserve_exact(header_size + districts.sum(written => written.bytes.size) + padding)
  bytes.grow_by(header_size, 0)
  bytes.store_le32(12, no_table)
  store_end(edit bytes, 0, header_size)

  for written in districts {
    offset = bytes.size
    bytes.extend(written.bytes)
    for (segment, start) in written.starts {
      starts[segment] = offset + start
      table = bytes.load_le32(offset + start + 12)
      if table != no_table {
        bytes.store_le32(offset + start + 12, table + u32(tables.size))
      }
    }

    for table in written.tables { tables.push(Table { ..table, at: offset + table.at }) }
  }

  bytes.grow_by(padding, 0)
  Records { starts, tables, bytes }
}

pub fn Records.size_in_bytes(self) -> Int { 8 * @starts.size + 24 * @tables.size + @bytes.size }

// Asks for the start of a segment's record. Each turn has to wait for the one before it, so their
// cache misses would otherwise come one at a time.
pub inline fn Records.prefetch(self, segment: Segment) {
  start = @starts[segment]
  for line in 0..prefetched_lines { @bytes.prefetch(start + 64 * line) }
}

pub inline fn Records.all_visits(self, segment: Segment) -> Visits {
  record = @record(segment)
  Visits { segment, start: 0, end: record.entered(), count: record.visit_count() }
}

// Returns the visits to `next` by those of the given cars that went straight on to `last`, and
// turned there.
pub inline fn Records.turn(self, visits: Visits, last: Segment, next: Segment) -> Visits {
  record = @record(last)
  exit = record.find_exit(next) else return Visits { segment: next, start: 0, end: 0, count: 0 }
  (low, high) = record.ranks(exit, visits)
  arrival = record.arrival(exit)
  Visits {
    segment: next,
    start: u32(arrival + low),
    end: u32(arrival + high),
    count: u32(high - low),
  }
}

// Follows cars straight along `stretch`, which starts at their segment, for as long as `min_count`
// of them are left. Returns the position in it that they reach, and their visits there.
pub inline fn Records.drive(
  self,
  visits: Visits,
  stretch: [Segment],
  min_count: Int,
) -> (Size, Visits) {
  require stretch.size > 0
  claim result.0 < stretch.size
  claim if visits.count >= min_count { result.1.count >= min_count }

  if stretch.size == 1 { return (0, visits) }
  record = @record(visits.segment)
  table = @tables.get(record.table()) else return @drive_slowly(visits, stretch, min_count)
  counter = table.counter(@bytes, visits.start, visits.end)

  // Counts only fall along the stretch. Its end is tried first, and then the rest is halved.
  var reached: Size = 0
  var count = visits.count
  var too_far = stretch.size
  var tried: Size = stretch.size - 1
  while reached < tried {
    left = u32(counter.reaching(u8(record.position() + tried)))
    if left >= min_count { (reached, count) = (tried, left) } else { too_far = tried }
    tried = (reached + too_far) / 2
  }

  (reached, Visits { ..visits, segment: stretch[reached], count })
}

simd fn Records.drive_slowly(
  self,
  visits: Visits,
  stretch: [Segment],
  min_count: Int,
) -> (Size, Visits) {
  require stretch.size > 0

  hint.no_inline()

  var reached = visits
  for at in 1..stretch.size {
    count = @each_exit(reached, (_, _) => {})
    if count < min_count { return (at - 1, reached) }
    reached = Visits { ..visits, segment: stretch[at], count }
  }

  (stretch.size - 1, reached)
}

// Reports each segment, or `outside`, that some of the cars turned to, and how many did. Returns
// how many went straight on.
pub inline fn Records.each_exit(self, visits: Visits, report: fn(Segment, u32)) -> u32 {
  record = @record(visits.segment)
  var left = visits.count
  for exit in 0..record.exit_count() {
    if left == 0 { break }
    (low, high) = record.ranks(exit, visits)
    if high > low { report(record.next(exit), u32(high - low)) }
    left -= u32(high - low)
  }

  left
}

// `bytes` starts with the record, and goes on past its end.
type Record { bytes: [u8] }

inline fn Records.record(self, segment: Segment) -> Record {
  Record { bytes: @bytes[@starts[segment]..] }
}

inline fn Record.visit_count(self) -> u32 { @bytes.load_le32(0) }
inline fn Record.entered(self) -> u32 { @bytes.load_le32(4) }
inline fn Record.base(self) -> u32 { @bytes.load_le32(8) }

inline fn Record.table(self) -> u32 { @bytes.load_le32(12) }
inline fn Record.position(self) -> u8 { @bytes[16] }

inline fn Record.runs_start(self, exit: Int) -> Size {
  Int(@bytes.load_le64(header_size + exit_size * exit - 8) >> 24)
}

inline fn Record.exit_count(self) -> Int { (@runs_start(0) - header_size) / exit_size }

inline fn Record.next(self, exit: Int) -> Segment {
  @bytes.load_le32(header_size + exit_size * exit)
}

inline fn Record.arrival(self, exit: Int) -> u32 {
  @bytes.load_le32(header_size + exit_size * exit + 4)
}

// Returns how many cars took an exit before the visits' start, and how many before their end.
inline fn Record.ranks(self, exit: Int, visits: Visits) -> (Int, Int) {
  shape = @bytes[header_size + exit_size * exit + 8]
  taken = Runs { bytes: @bytes, start: @runs_start(exit), end: @runs_start(exit + 1), shape }
  taken.ranks(Int(visits.start) - @base(), Int(visits.end) - @base())
}

inline fn Record.find_exit(self, next: Segment) -> Int? {
  var exit = 0, candidates = @exit_count()
  while candidates > 1 {
    half = candidates >> 1
    exit += half * Int(@next(exit + half) <= next)
    candidates -= half
  }

  if candidates == 1 and @next(exit) == next { exit } else { none }
}
