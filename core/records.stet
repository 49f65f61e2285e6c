// Each segment's record of the turns that were taken from it, as runs of stretches. A stretch
// that's on the segment and in none of its runs went straight on, and keeps its number as it does.
//
// A record is laid out as follows. Numbers are little-endian u32s unless it says otherwise.
//
//     base           what has been taken off the start of every run
//     runs_start     five bytes: where in the record its runs start
//     exits          for each, in order of the next segment:
//         next           that segment, or `outside`
//         arrival        the number of the first stretch that this turn began
//         shape          one byte: how its runs are packed
//         runs_end       five bytes: where they end, and the next exit's runs start
//     runs
//
// Cars that take the same turn stay in order, so a turn maps a range of stretches to another range.

part writing

import parallel
import ./layout { District, Layout }
import ./network { Segment }
import ./reaches { Table, table_bytes }
import ./runs { Offset, Run, Shape }
import ./table_or_first { TableOrFirst }

const header_size = 9
const exit_size = 14

// How many cache lines of some runs are asked for before they're searched.
const prefetched_lines = 8

// `summaries` has an item for each segment. Those that nobody drove share an empty record.
pub type Records { summaries: List<Summary>, tables: List<Table>, bytes: List<u8> }

pub fn Records.size_in_bytes(self) -> Int {
  summary_bytes * @summaries.size + table_bytes * @tables.size + @bytes.size
}

// What a route needs to start on a segment, or to go straight on from it. These are kept apart from
// the records so that more of them stay in the cache.
type Summary {
  // How many stretches include the segment, and how many began at or before its place.
  visit_count: u32 = 0,
  entered: u32 = 0,
  table_or_first: TableOrFirst = TableOrFirst.of_first(0),
  // Where it is in its street.
  position: u8 = 0,
  // The two parts of where its record starts.
  start_high: u8 = 0,
  start_low: u32 = 0,
}

// What a Summary takes in a list, with its padding. A new field can change this, and
// `size_in_bytes` is wrong until it's brought up to date, as tests/size.tests would show.
const summary_bytes = 20

inline fn Summary.start(self) -> Offset { (Int(@start_high) << 32) + @start_low }

// The table of a segment's street, if it has one.
inline fn Records.table(self, summary: Summary) -> read Table? {
  from self

  summary.table_or_first.table(@tables)
}

// Where a segment that was driven is in its street.
pub inline fn Records.position(self, segment: Segment) -> u8 { @summaries[segment].position }

// The number of the first stretch in the street of a segment that was driven.
pub inline fn Records.first_in_street(self, segment: Segment) -> u32 {
  @summaries[segment].table_or_first.first(@tables)
}

pub inline fn Records.prefetch_summary(self, segment: Segment) { @summaries.prefetch(segment) }

pub inline fn Records.prefetch_exits(self, segment: Segment) {
  start = @summaries[segment].start()
  @bytes.prefetch(start)
  @bytes.prefetch(start + 64)
}

// The `count` stretches that are on a segment and have numbers from `start` up to `end`.
pub type Visits {
  pub readonly segment: Segment,
  pub readonly start: u32,
  pub readonly end: u32,
  pub readonly count: u32,
}
  claim @start <= @end

pub inline fn Records.all_visits(self, segment: Segment) -> Visits {
  summary = @summaries[segment]
  Visits { segment, start: 0, end: summary.entered, count: summary.visit_count }
}

pub spec fn Records.visits_to(self, segment: Segment) -> Visits {
  summary = @summaries.get(segment) else Summary {}
  Visits { segment, start: 0, end: summary.entered, count: summary.visit_count }
}

// A turn from a record, whose runs are the `size` bytes from `start`.
pub type Exit { start: Offset, size: Offset, base: u32, arrival: u32, shape: Shape }

pub inline fn Exit.untaken() -> Exit { Exit { start: 0, size: 0, base: 0, arrival: 0, shape: 0 } }

// Also asks for the exit's runs, so that they can be on their way while other exits are found.
pub inline fn Records.find_exit(self, segment: Segment, next: Segment) -> Exit {
  record = @record(segment)
  exit = record.exit(record.find(next) else return Exit.untaken())
  step = (exit.size + 32) / prefetched_lines
  for line in 0..=prefetched_lines { @bytes.prefetch(exit.start + line * step) }
  exit
}

// Asks for the reaches of the first cars that took an exit to `next`. Most exits have few enough
// that this covers whichever of them the turn will give.
pub inline fn Records.prefetch_arrivals(self, exit: Exit, next: Segment) {
  table = @table(@summaries[next]) else return
  for line in 0..prefetched_lines / 2 {
    @bytes.prefetch(table.at + exit.arrival - table.first + 64 * line)
  }
}

// Returns the visits to `next` by those of the cars that went straight on to an exit, and took it.
pub inline fn Records.turn(self, visits: Visits, exit: Exit, next: Segment) -> Visits {
  if exit.size == 0 { return Visits { segment: next, start: 0, end: 0, count: 0 } }
  (low, high) = @ranks(exit, visits)
  Visits {
    segment: next,
    start: u32(exit.arrival + low),
    end: u32(exit.arrival + high),
    count: u32(high - low),
  }
}

// Of the stretches from number `first` on, some took a turn. Returns the first that they began.
pub inline fn Records.first_after_turn(self, first: u32, segment: Segment, next: Segment) -> u32 {
  // A turn moves a range's start past the earlier cars that took it, whatever is in the range. Only
  // that start is wanted, so an empty range at `first` will do.
  empty = Visits { segment, start: first, end: first, count: 0 }
  @turn(empty, @find_exit(segment, next), next).start
}

// What `find_exit` and `turn` return. They're given names for recursive specs, which need a value
// even where the code would panic.
pub spec fn Records.exit_to(self, segment: Segment, next: Segment) -> Exit {
  opaque

  if @find_exit(segment, next) returns exit { return exit }
  Exit.untaken()
}

pub spec fn Records.after_turn(self, visits: Visits, exit: Exit, next: Segment) -> Visits {
  opaque

  if @turn(visits, exit, next) returns turned { return turned }
  visits
}

// Returns how many cars took an exit before the visits' start, and how many before their end.
inline fn Records.ranks(self, exit: Exit, visits: Visits) -> (Int, Int) {
  low = max(visits.start, exit.base) - exit.base
  high = max(visits.end, exit.base) - exit.base
  runs.ranks(@bytes[exit.start..], exit.size, exit.shape, low, high)
}

// How many of the cars are left after some steps along a straight part of a route, which starts at
// their segment.
pub spec fn Records.left(self, visits: Visits, part: [Segment], steps: Int) -> Int {
  opaque

  require 0 <= steps < part.size

  summary = @summaries.get(visits.segment) else return visits.count
  table = @table(summary) else return @left_without_table(visits, part, steps).count
  table.left(@bytes, visits.cars(summary), steps)
}

spec fn Records.left_without_table(self, visits: Visits, part: [Segment], steps: Int) -> Visits {
  require 0 <= steps < part.size
  decreases steps

  if steps == 0 { return visits }
  before = @left_without_table(visits, part, steps - 1)
  if @go_straight(before, part[steps]) returns after { return after }
  before
}

// The segments that come later make no difference.
pub proof fn Records.left_ignores_the_rest(
  self,
  visits: Visits,
  part: [Segment],
  other: [Segment],
  steps: Int,
) {
  require 0 <= steps < min(part.size, other.size), every at in 0..=steps { part[at] == other[at] }
  claim @left(visits, part, steps) == @left(visits, other, steps)
  claim @left(visits, part, 0) == visits.count
}

inline fn Visits.cars(self, summary: Summary) -> reaches.Cars {
  reaches.Cars { start: @start, end: @end, count: @count, position: summary.position }
}

// Follows cars along a straight part of a route, which starts at their segment, for as long as
// `min_count` of them are left. Returns the position in it that they reach, and their visits there.
pub inline fn Records.drive(
  self,
  visits: Visits,
  part: [Segment],
  min_count: Int,
) -> (Size, Visits) {
  require part.size > 0
  claim result.0 < part.size and result.1.count == @left(visits, part, result.0)
  claim if visits.count >= min_count { result.1.count >= min_count }
  claim result.0 == part.size - 1
    or (min_count > 0 and @left(visits, part, result.0 + 1) < min_count)

  if part.size == 1 { return (0, visits) }
  summary = @summaries[visits.segment]
  table = @table(summary) else return @drive_without_table(visits, part, min_count)
  (steps, count) = table.drive(@bytes, visits.cars(summary), u8(part.size - 1), min_count)
  (steps, Visits { ..visits, segment: part[steps], count })
}

simd fn Records.drive_without_table(
  self,
  visits: Visits,
  part: [Segment],
  min_count: Int,
) -> (Size, Visits) {
  require part.size > 0
  claim result.0 < part.size and result.1 == @left_without_table(visits, part, result.0)
  claim if visits.count >= min_count { result.1.count >= min_count }
  claim result.0 == part.size - 1
    or @left_without_table(visits, part, result.0 + 1).count < min_count

  var reached = visits
  for at in 1..part.size {
    further = @go_straight(reached, part[at])
    if further.count < min_count { return (at - 1, reached) }
    reached = further
  }

  (part.size - 1, reached)
}

// Returns the visits to `next`, which is straight ahead, by the cars that took no exit.
inline fn Records.go_straight(self, visits: Visits, next: Segment) -> Visits {
  count = visits.count - @each_exit(visits, visits.count, (_, _) => {})
  Visits { ..visits, segment: next, count }
}

// Reports each segment, or `outside`, that some of the cars turned to, and how many did. The
// rest went straight on.
pub inline fn Records.each_turn(self, visits: Visits, report: fn(Segment, u32)) {
  if visits.count == 0 { return }

  // Of a few cars, often none leave the street, which its table can tell without any runs.
  summary = @summaries[visits.segment]
  var leaving = visits.count
  if @table(summary) is some(table) and Int(summary.position) + 1 < table.street_size {
    leaving -= table.drive(@bytes, visits.cars(summary), 1, 0).1
  }

  _ = @each_exit(visits, leaving, report)
}

// Reports the exits that the cars took, until `most` cars have been found. Returns how many were.
inline fn Records.each_exit(self, visits: Visits, most: u32, report: fn(Segment, u32)) -> u32 {
  if most == 0 { return 0 }
  record = @record(visits.segment)
  size = record.runs_start(record.exit_count())
  for line in 2..2 + 2 * prefetched_lines { @bytes.prefetch(record.start + min(64 * line, size)) }

  var found: u32 = 0
  for number in 0..record.exit_count() {
    (low, high) = @ranks(record.exit(number), visits)
    if high > low { report(record.next(number), u32(high - low)) }
    found += u32(high - low)
    if found == most { break }
  }

  found
}

// `bytes` starts with the record, which is at `start` among all of them, and goes on past its end.
type Record { bytes: [u8], start: Offset }

inline fn Records.record(self, segment: Segment) -> Record {
  start = @summaries[segment].start()
  Record { bytes: @bytes[start..], start }
}

inline fn exit_at(number: u32) -> Int { header_size + exit_size * Int(number) }

// The five bytes before an exit say where its runs start.
inline fn Record.runs_start(self, number: u32) -> Offset {
  Int(@bytes.load_le64(exit_at(number) - 8) >> 24)
}

// The header is smaller than an exit, so the division drops it.
inline fn Record.exit_count(self) -> u32 { u32(u64(@runs_start(0)) / exit_size) }

inline fn Record.next(self, number: u32) -> Segment { @bytes.load_le32(exit_at(number)) }

inline fn Record.exit(self, number: u32) -> Exit {
  end = @runs_start(number + 1)
  start = @runs_start(number)
  Exit {
    start: @start + start,
    size: end - start,
    base: @bytes.load_le32(0),
    arrival: @bytes.load_le32(exit_at(number) + 4),
    shape: @bytes[exit_at(number) + 8],
  }
}

inline fn Record.find(self, next: Segment) -> u32? {
  var number: u32 = 0, candidates = @exit_count()
  while candidates > 1 {
    half = candidates >> 1
    number += half * u32(@next(number + half) <= next)
    candidates -= half
  }

  if candidates == 1 and @next(number) == next { number } else { none }
}
