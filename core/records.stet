// Each segment's record of where its visits went next, packed into one list of bytes.
//
// A record is laid out as follows, in little-endian u32s.
//
//     visit_count
//     choice_count
//     choices        for each, in order of segment: the next segment (or `trip_end`), and where the
//                    visits that came from here begin among that segment's visits
//     runs           the choice that each visit made, unless there are no visits
//
// Visits that make the same turn stay in order, so a turn maps a range of visits to another range.

import ./network { Segment }
import ./runs { Run, Runs }
import ./transform { Transform, trip_end }

const header_size = 8
const choice_size = 8
const prefetched_lines = 3

pub type Records { starts: List<Size>, bytes: List<u8> }

// The visits to a segment from `start` up to `end`.
pub data Visits { segment: Segment, start: u32, end: u32 } where start <= end

pub fn Visits.count(self) -> Size { @end - @start }

pub fn Records.new(take transformed: Transform) -> Records {
  var starts = List<Size>(), bytes = List<u8>(), first = 0
  starts.reserve_exact(transformed.visit_counts.size)

  // Records are written in the order in which their visits arrive at any next segment, which is
  // after the trips that start there.
  var arrivals = take transformed.start_counts
  for visit_count in transformed.visit_counts {
    starts.push(bytes.size)
    write_record(edit bytes, transformed.nexts[first..first + visit_count], edit arrivals)
    first += visit_count
  }

  bytes.grow_by(runs.padding, 0)
  bytes.shrink_to_fit()
  Records { starts, bytes }
}

fn write_record(edit out: List<u8>, nexts: [Segment], edit arrivals: [u32]) {
  var turn_runs = runs_of(nexts)
  var choices = turn_runs.map(run => run.choice).sorted()
  choices.dedup()

  out.put_le32(u32(nexts.size))
  out.put_le32(u32(choices.size))
  for next in choices {
    out.put_le32(next)
    out.put_le32(if next == trip_end { 0 } else { arrivals[next] })
  }

  for edit run in turn_runs {
    next = run.choice
    if next != trip_end { arrivals[next] += run.length }
    run.choice = u32(choices.partition_point(choice => choice < next))
  }

  if not nexts.is_empty() { runs.write(edit out, turn_runs, choices.size) }
}

// Each run's choice is the next segment itself, until the record's choices have been numbered.
fn runs_of(nexts: [Segment]) -> List<Run> {
  var found = List<Run>(), start = 0
  for end in 1..nexts.size + 1 {
    if end == nexts.size or nexts[end] != nexts[start] {
      found.push(Run { choice: nexts[start], length: u32(end - start) })
      start = end
    }
  }

  found
}

pub fn Records.size_in_bytes(self) -> Int { 8 * @starts.size + @bytes.size }

// Asks for the start of each record on a route. Each turn has to wait for the one before it, so
// their cache misses would otherwise come one at a time.
pub fn Records.prefetch(self, route: [Segment]) {
  for segment in route {
    start = @starts[segment]
    for line in 0..prefetched_lines { @bytes.prefetch(start + 64 * line) }
  }
}

pub fn Records.all_visits(self, segment: Segment) -> Visits {
  Visits { segment, start: 0, end: @record(segment).visit_count() }
}

// Returns the visits to `next` that come straight after the given ones.
pub fn Records.turn(self, visits: Visits, next: Segment) -> Visits {
  record = @record(visits.segment)
  choice = record.find_choice(next) else return Visits { segment: next, start: 0, end: 0 }
  (start, end) = record.runs().ranks(choice, visits.start, visits.end)
  arrival = record.arrival(choice)
  Visits { segment: next, start: u32(arrival + start), end: u32(arrival + end) }
}

// Reports each segment, or `trip_end`, that some of the visits went to next, and how many did.
pub fn Records.each_next(self, visits: Visits, report: fn(Segment, Size)) {
  if visits.count() == 0 { return }
  record = @record(visits.segment)
  for choice, count in record.runs().counts(visits.start, visits.end) {
    if count > 0 { report(record.next(u32(choice)), count) }
  }
}

// `bytes` starts with the record, and goes on past its end.
type Record { bytes: [u8] }

inline fn Records.record(self, segment: Segment) -> Record {
  Record { bytes: @bytes[@starts[segment]..] }
}

inline fn Record.visit_count(self) -> u32 { @bytes.load_le32(0) }
inline fn Record.choice_count(self) -> u32 { @bytes.load_le32(4) }

inline fn Record.next(self, choice: u32) -> Segment {
  @bytes.load_le32(header_size + choice_size * Int(choice))
}

inline fn Record.arrival(self, choice: u32) -> u32 {
  @bytes.load_le32(header_size + choice_size * Int(choice) + 4)
}

inline fn Record.runs(self) -> Runs {
  Runs(@bytes[header_size + choice_size * Int(@choice_count())..], @choice_count())
}

inline fn Record.find_choice(self, next: Segment) -> u32? {
  var choice: u32 = 0, candidates = @choice_count()
  while candidates > 1 {
    half = candidates >> 1
    choice += half * u32(@next(choice + half) <= next)
    candidates -= half
  }

  if candidates == 1 and @next(choice) == next { choice } else { none }
}
