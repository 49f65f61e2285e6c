// Puts stretches in the order that transform.stet describes, a district at a time. A few turns of
// history tell nearly all of a city's stretches apart, so those are packed into a number and
// sorted. Ties are sorted again by the turns before, unless that would take too long.

import parallel
import sorted/numbers
import ./layout { District, Layout }
import ./trips { page_size }
import ./turns { unseen }

// How many items ahead a loop asks for the memory that it will read at random.
const lookahead = 24

// The most turns of history that one key holds.
const max_slots = 4

// How many times a district's stretches may be sorted again, on average, and how many more may be
// in any district, so that a small one doesn't give up by chance.
const max_rounds = 4
const spare_budget = 1 << 14

// The trips don't suit this sort, usually because they share histories that are too long to
// compare. `transform.sort_stretches` can sort any.
pub data Unsuited {}

// The sorter writes each turn as a *code*, whose low `symbol_bits` are its *symbol*. The entries to
// one street differ only in their symbols, which are in order, so keys are made with no lookups.
pub type Sorter {
  text: List<u32>,
  symbol_bits: Int where 1 <= it <= 32,
  // Codes from this one on are the ends of trips.
  first_end: u32,
  // For each code, its turn's ranks.
  ranks: List<Ranks>,
  // For each page of the text, where its exits are in the page, district by district.
  offsets: List<u16>,
  // For each page, district n has its offsets from `bounds[n]` up to `bounds[n + 1]`.
  bounds: List<List<u32>>,
}

type Ranks { entry: u32 = unseen, exit: u32 = unseen }

// A turn's code, and the number of the district that it's an exit from.
type Label { code: u32, home: u16 }

// Takes the text, unless it fails. There have to be fewer than 65,535 districts.
pub fn Sorter.new(layout: Layout, districts: [District], edit turns: List<u32>) -> Sorter
    fails Unsuited {
  streets = layout.streets.bounds[..]
  var most: u32 = 1
  for at in 1..streets.size {
    most = max(most, layout.entries.bounds[streets[at]] - layout.entries.bounds[streets[at - 1]])
    most = max(most, layout.exits.bounds[streets[at]] - layout.exits.bounds[streets[at - 1]])
  }

  // Codes are skipped where a street's symbols would wrap around, which at most doubles them.
  symbol_bits = max(1, (most - 1).bit_width())
  if 2 * layout.turns.size > u32.max_value() { fail Unsuited {} }

  // A trip's start is no stretch's exit, so it goes after the last district.
  var labels = List.filled(layout.turns.size, Label { code: 0, home: u16(districts.size) })
  var ranks = List<Ranks>()
  for at in 1..streets.size {
    (start, end) = (layout.entries.bounds[streets[at - 1]], layout.entries.bounds[streets[at]])
    boundary = ranks.size.round_up(1 << symbol_bits)
    if ranks.size + (end - start) > boundary { ranks.grow_to(boundary, Ranks {}) }
    for entry in start..end {
      number = layout.entries.numbers[entry]
      labels[number].code = u32(ranks.size)
      ranks.push(Ranks { entry, exit: layout.exits.ranks[number] })
    }
  }

  first_end = u32(ranks.size)
  for home, district in districts {
    for exit in district.exits.0..district.exits.1 {
      number = layout.exits.numbers[exit]
      labels[number].home = u16(home)
      if layout.entries.ranks[number] != unseen { continue }
      labels[number].code = u32(ranks.size)
      ranks.push(Ranks { exit })
    }
  }

  var text = turns.take(), offsets = List.filled(text.size, u16(0))
  var bounds = List.filled(text.size.ceil_div(page_size), List<u32>())
  parallel.each_index(bounds.size, page => {
    edit own_text = text.chunk_up_to(page, page_size)
    edit own_offsets = offsets.chunk_up_to(page, page_size)
    bounds[page] = group_page(edit own_text, labels, districts.size + 1, edit own_offsets)
  })

  Sorter { text, symbol_bits, first_end, ranks, offsets, bounds }
}

// Gives back the text as it was.
pub fn Sorter.into_turns(take self, layout: Layout) -> List<u32> {
  var text = take @text
  for edit turn in text {
    ranks = @ranks[turn]
    turn = if turn < @first_end {
      layout.entries.numbers[ranks.entry]
    } else {
      layout.exits.numbers[ranks.exit]
    }
  }

  text
}

// Turns a page's numbers into codes, and sorts its offsets by their home.
fn group_page(
  edit page: [u32],
  labels: [Label],
  home_count: Size,
  edit offsets: [u16],
) -> List<u32> {
  var homes = List.filled(page.size, u16(0)), bounds = List.filled(home_count, u32(0))
  for offset in 0..page.size {
    label = labels[page[offset]]
    (page[offset], homes[offset]) = (label.code, label.home)
  }

  for home in homes { bounds[home] += 1 }
  for at in 1..bounds.size { bounds[at] += bounds[at - 1] }
  for offset, home in reverse homes {
    bounds[home] -= 1
    offsets[bounds[home]] = u16(offset)
  }

  bounds
}

// A key has, from the top, `slots` symbols of a stretch's history, a bit that's set if it has more,
// and then `index_bits` for which stretch it is.
type KeyShape { slots: Int where 1 <= it <= max_slots, index_bits: Int where 0 <= it <= 32 }

// Keys that are equal so far, and how many turns of history have been compared.
type Tie { start: Size, end: Size, depth: Int }

// Returns the rank of each stretch's exit, for the stretches of district number `home` in order.
pub simd fn Sorter.sort(self, layout: Layout, home: Int, district: District) -> List<u32>
    fails Unsuited {
  (first, count) = (district.stretches.0, district.stretches.1 - district.stretches.0)
  index_bits = count.bit_width()
  slots = min(max_slots, (63 - max(index_bits, @symbol_bits)) / @symbol_bits)
  if slots == 0 { fail Unsuited {} }
  shape = KeyShape { slots, index_bits }

  // Each key goes straight to the part of the list that's for its entry.
  spots = @exit_spots(home, count)
  var ends = layout.firsts[district.entries.0..district.entries.1].map(number => number - first)
  var keys = List.filled(count, u64(0)), exits = List.filled(count, u32(0))
  for index, spot in spots {
    if index + lookahead < spots.size {
      @text.prefetch(spots[index + lookahead])
      @text.prefetch(Int(spots[index + lookahead]) - max_slots - 1)
    }

    exits[index] = @ranks[@text[spot]].exit
    edit end = ends[@ranks[@text[spot - 1]].entry - district.entries.0]
    keys[end] = @key(shape, Int(spot) - 1, exits[index], index)
    end += 1
  }

  var ties = List<Tie>(), start: u32 = 0
  for end in ends {
    sort_keys(edit keys, Tie { start, end, depth: 1 }, shape, edit ties)
    start = end
  }

  index_mask = (u64(1) << index_bits) - 1
  var budget = max_rounds * Int(count) + spare_budget
  while ties.pop() is some(tie) {
    budget -= tie.end - tie.start
    if budget < 0 { fail Unsuited {} }
    for edit key in keys[tie.start..tie.end] {
      index = Int(key & index_mask)
      key = @key(shape, spots[index] - tie.depth, exits[index], index)
    }

    sort_keys(edit keys, tie, shape, edit ties)
  }

  keys.map(key => exits[Int(key & index_mask)])
}

// Returns where the exits of a district's stretches are in the text.
inline fn Sorter.exit_spots(self, home: Int, count: Size) -> List<u32> {
  var spots = List.filled(count, u32(0)), filled = 0
  for page, bounds in @bounds {
    start = page * page_size
    own = @offsets[start + bounds[home]..start + bounds[home + 1]]
    edit part = spots[filled..filled + own.size]
    for at in 0..own.size { part[at] = u32(start) | u32(own[at]) }
    filled += own.size
  }

  spots
}

// Makes a key of the turns before `end` in the text, latest first. Stretches with the same whole
// history may be in any order, so the exit follows a trip's start, which makes for longer runs.
inline fn Sorter.key(self, shape: KeyShape, end: Int, exit: u32, index: Size) -> u64 {
  var codes = [@first_end; max_slots]
  if end >= max_slots {
    recent = @text[end - max_slots..end]
    for k in 0..max_slots { codes[k] = recent[k] }
  } else {
    for k in 0..max_slots {
      if k + end >= max_slots { codes[k] = @text[k + end - max_slots] }
    }
  }

  // `others` gets a bit for each slot that has the end of the trip before.
  mask = (u64(1) << @symbol_bits) - 1
  var symbols: u64 = 0, others: u32 = 0
  for k in 0..max_slots {
    symbols =
      (symbols >> @symbol_bits) | ((u64(codes[k]) & mask) <<% ((shape.slots - 1) * @symbol_bits))
    others = 2 * others + u32(codes[k] >= @first_end)
  }

  unused = max(0, shape.slots - others.trailing_zeros()) * @symbol_bits
  history = ((symbols >> unused) <<% unused) | (((u64(exit) & mask) <<% unused) >> @symbol_bits)
  (((history <<% 1) | u64(unused == 0)) <<% shape.index_bits) | u64(index)
}

// Sorts a tie's keys, and adds the ties that are left among them.
inline fn sort_keys(edit keys: [u64], tie: Tie, shape: KeyShape, edit ties: List<Tie>) {
  if tie.end - tie.start < 2 { return }
  numbers.sort_u64s(edit keys[tie.start..tie.end])

  var at = tie.start + 1
  while at < tie.end {
    history = keys[at - 1] >> shape.index_bits
    if (history | 1) != keys[at] >> shape.index_bits {
      at += 1
      continue
    }

    start = at - 1
    while at < tie.end and keys[at] >> shape.index_bits == history { at += 1 }
    if at - start > 1 {
      ties.push(Tie { start, end: at, depth: tie.depth + shape.slots })
    }

    at += 1
  }
}
