// Writes the records, a district at a time.

part of records

// A table takes a byte for each stretch, so it would dwarf the runs of a street where they're long.
const max_stretches_per_run = 16

// One district's records and tables, with each record's segment and summary.
pub type Written {
  summaries: List<(Segment, Summary)> = [],
  tables: List<Table> = [],
  bytes: List<u8> = [],
}

// `exits` has the rank of each stretch's exit, for the district's stretches in order.
pub simd fn write(layout: Layout, district: District, exits: [u32]) -> Written {
  taken = Taken(district, exits)
  var written = Written {}
  for street in district.streets.0..district.streets.1 {
    (start, end) = (layout.streets.bounds[street], layout.streets.bounds[street + 1])
    (first, last) = (layout.stretches_before(start), layout.stretches_before(end))
    if first == last { continue }

    exit_bounds = layout.exits.bounds[start..end + 1]
    run_count = taken.runs(exit_bounds[0], exit_bounds[end - start]).size
    var table_or_first = TableOrFirst.of_first(first)
    if end - start > 1 and last - first <= max_stretches_per_run * run_count {
      own = reaches_of(
        exits[first - district.stretches.0..last - district.stretches.0],
        exit_bounds,
      )
      table_or_first = TableOrFirst.of_table(u32(written.tables.size))
      written.tables.push(reaches.write(edit written.bytes, own, first, u16(end - start)))
    }

    var left = first
    for place in start..end {
      entered = layout.stretches_before(place + 1)
      summary = Summary {
        visit_count: entered - left,
        entered,
        table_or_first,
        position: u8(place - start),
      }

      written.summaries.push(
        (layout.streets.segments[place], summary.starting_at(written.bytes.size))
      )
      left += write_record(edit written.bytes, layout, place, taken)
    }
  }

  written
}

// `exit_bounds` says which ranks of exit are at each position in the street.
inline fn reaches_of(exits: [u32], exit_bounds: [u32]) -> List<u8> {
  var positions = List<u8>()
  for position, end in exit_bounds[1..] { positions.grow_to(end - exit_bounds[0], u8(position)) }
  exits.map(rank => positions[rank - exit_bounds[0]])
}

// A district's runs, by exit. The one of rank `first_exit + n` has those from `bounds[n]` on.
type Taken { first_exit: u32, all: List<Run>, bounds: List<u32> }

inline fn Taken.new(district: District, exits: [u32]) -> Taken {
  first_exit = district.exits.0

  // Runs are too irregular to branch on, so every stretch is noted, and only a run's first is kept.
  var starts = List.filled(exits.size + 1, u32(0)), count = min(1, exits.size)
  for at in 1..exits.size {
    starts[count] = u32(at)
    count += Int(exits[at] != exits[at - 1])
  }

  starts[count] = u32(exits.size)
  var bounds = List.filled(district.exits.1 - first_exit + 1, u32(0))
  for start in starts[..count] { bounds[exits[start] - first_exit] += 1 }
  for at in 1..bounds.size { bounds[at] += bounds[at - 1] }

  var all = List.filled(count, Run { start: 0, length: 0 })
  for at in reverse 0..count {
    start = starts[at]
    edit bound = bounds[exits[start] - first_exit]
    bound -= 1
    all[bound] = Run { start: district.stretches.0 + start, length: starts[at + 1] - start }
  }

  Taken { first_exit, all, bounds }
}

// The runs of the exits with ranks from `start` up to `end`.
inline fn Taken.runs(self, start: u32, end: u32) -> [Run] {
  @all[@bounds[start - @first_exit]..@bounds[end - @first_exit]]
}

// Returns how many stretches end at the place.
inline fn write_record(edit out: List<u8>, layout: Layout, place: u32, taken: Taken) -> u32 {
  (first, last) = (layout.exits.bounds[place], layout.exits.bounds[place + 1])
  var base = u32.max_value()
  for rank in first..last { base = min(base, taken.runs(rank, rank + 1)[0].start) }

  record = out.size
  out.grow_by(exit_at(last - first), 0)
  out.store_le32(record, base)
  store_size(edit out[record..], 0)

  for rank in first..last {
    shape = runs.write(edit out, taken.runs(rank, rank + 1), base)
    number = layout.exits.numbers[rank]
    turn = layout.turns[number]
    at = record + exit_at(rank - first)
    out.store_le32(at, turn.to)
    if not turn.is_end() {
      out.store_le32(at + 4, layout.firsts[layout.entries.ranks[number]])
    }

    out[at + 8] = shape
    store_size(edit out[record..], rank - first + 1)
  }

  u32(taken.runs(first, last).sum(run => Int(run.length)))
}

// Stores a record's size so far as the start of an exit's runs.
inline fn store_size(edit record: [u8], number: u32) {
  claim Record { bytes: record, start: 0 }.runs_start(number) == record.size

  size = record.size
  record[exit_at(number) - 5] = u8.wrap(size)
  record.store_le32(exit_at(number) - 4, u32(size >> 8))
}

fn Summary.starting_at(self, start: Offset) -> Summary {
  claim result.start() == start

  Summary { ..self, start_high: u8(start >> 32), start_low: u32.wrap(start) }
}

// Joins the records and tables of all the districts.
pub fn Records.new(segment_count: Size, districts: [Written]) -> Records {
  var summaries = List.filled(segment_count, Summary {}), tables = List<Table>()
  var bounds: List<Int> = [header_size]
  for number, written in districts {
    offset = bounds[number]
    for (segment, summary) in written.summaries {
      summaries[segment] = summary.starting_at(offset + summary.start())
      summaries[segment].table_or_first =
        summary.table_or_first.renumbered(written.tables, u32(tables.size))
    }

    for table in written.tables { tables.push(Table { ..table, at: offset + table.at }) }
    bounds.push(offset + written.bytes.size)
  }

  var bytes = List.filled(bounds[districts.size] + max(runs.padding, reaches.padding), u8(0))
  store_size(edit bytes[..header_size], 0)
  parallel.parts(edit bytes, bounds, (number, edit part) => part.copy_from(districts[number].bytes))
  tables.shrink_to_fit()
  Records { summaries, tables, bytes }
}
