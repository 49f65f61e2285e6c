// Puts stretches in the order that transform.stet describes, a district at a time. A few turns of
// history tell nearly all of a city's stretches apart, so those are packed into a number and
// sorted. Ties are sorted again by the turns before, unless that would take too long.

import parallel
import sorted/numbers
import ./layout { District, Layout }
import ./trips { page_size }

// How many items ahead a loop asks for the memory that it will read at random.
const lookahead = 24

// How many times a district's stretches may be sorted again, on average.
const max_rounds = 16

// The trips share histories that are too long to compare. `transform.sort_stretches` can sort them.
pub data TooAlike {}

pub type Sorter {
  text: [u32],
  // For each turn, its rank among its street's entries, plus one. It's 0 for the end of a trip.
  symbols: List<u32>,
  symbol_bits: Int,
  // For each page of the text, where its exits are in the page, district by district.
  offsets: List<u16>,
  // For each page, district n has its offsets from `bounds[n]` up to `bounds[n + 1]`.
  bounds: List<List<u32>>,
}

// There have to be fewer than 65,535 districts.
pub fn Sorter.new(layout: Layout, districts: [District], text: [u32]) -> Sorter {
  var symbols = List.filled(layout.turns.size, u32(0)), most: u32 = 1
  for street in 1..layout.streets.bounds.size {
    (start, end) = (layout.streets.bounds[street - 1], layout.streets.bounds[street])
    entries = layout.entries.numbers[layout.entries.bounds[start]..layout.entries.bounds[end]]
    for rank, number in entries { symbols[number] = u32(rank + 1) }
    most = max(most, max(u32(entries.size), layout.exits.bounds[end] - layout.exits.bounds[start]))
  }

  // A trip's start is no stretch's exit, so it goes after the last district.
  var homes = List.filled(layout.turns.size, u16(districts.size))
  for home, district in districts {
    for number in layout.exits.numbers[district.exits.0..district.exits.1] {
      homes[number] = u16(home)
    }
  }

  var offsets = List.filled(text.size, u16(0))
  var bounds = List.filled(text.size.ceil_div(page_size), List<u32>())
  parallel.each_index(bounds.size, page => {
    edit own = offsets.chunk_up_to(page, page_size)
    bounds[page] =
      group_page(text.chunk_up_to(page, page_size), homes, districts.size + 1, edit own)
  })

  Sorter { text, symbols, symbol_bits: most.bit_width(), offsets, bounds }
}

fn group_page(page: [u32], homes: [u16], home_count: Size, edit offsets: [u16]) -> List<u32> {
  page_homes = page.map(number => homes[number])
  var bounds = List.filled(home_count, u32(0))
  for home in page_homes { bounds[home] += 1 }
  for at in 1..bounds.size { bounds[at] += bounds[at - 1] }
  for offset, home in reverse page_homes {
    bounds[home] -= 1
    offsets[bounds[home]] = u16(offset)
  }

  bounds
}

// A key has, from the top, `slots` symbols of a stretch's history, a bit that's set if it has more,
// and then `index_bits` for which stretch it is.
type KeyShape {
  slots: Int,
  symbol_bits: Int where 0 <= it <= 32,
  index_bits: Int where 0 <= it <= 32,
}

// Keys that are equal so far, and how many turns of history have been compared.
type Tie { start: Size, end: Size, depth: Int }

// Returns the rank of each stretch's exit, for the stretches of district number `home` in order.
pub simd fn Sorter.sort(self, layout: Layout, home: Int, district: District) -> List<u32>
    fails TooAlike {
  count = district.stretches.1 - district.stretches.0
  index_bits = count.bit_width()
  shape = KeyShape {
    slots: min(4, (63 - index_bits) / @symbol_bits),
    symbol_bits: @symbol_bits,
    index_bits,
  }

  if shape.slots == 0 { fail TooAlike {} }

  // Each key goes straight to the part of the list that's for its entry.
  spots = @exit_spots(home, count)
  firsts = layout.firsts[district.entries.0..district.entries.1 + 1]
  var ends = firsts.map(first => first - district.stretches.0)
  var keys = List.filled(count, u64(0)), exits = List.filled(count, u32(0))
  for index, spot in spots {
    if index + lookahead < spots.size {
      @text.prefetch(spots[index + lookahead])
      @text.prefetch(Int(spots[index + lookahead]) - 5)
    }

    exits[index] = layout.exits.ranks[@text[spot]]
    edit end = ends[layout.entries.ranks[@text[spot - 1]] - district.entries.0]
    keys[end] = @key(shape, Int(spot) - 1, exits[index], index)
    end += 1
  }

  var ties = List<Tie>(), budget = max_rounds * Int(count)
  for at in 1..firsts.size {
    whole = Tie {
      start: firsts[at - 1] - district.stretches.0,
      end: firsts[at] - district.stretches.0,
      depth: 1,
    }

    sort_keys(edit keys, whole, shape, edit ties)
  }

  index_mask = (u64(1) << index_bits) - 1
  while ties.pop() is some(tie) {
    budget -= tie.end - tie.start
    if budget < 0 { fail TooAlike {} }
    for edit key in keys[tie.start..tie.end] {
      index = Int(key & index_mask)
      key = @key(shape, spots[index] - tie.depth, exits[index], index)
    }

    sort_keys(edit keys, tie, shape, edit ties)
  }

  keys.map(key => exits[Int(key & index_mask)])
}

// Returns where the exits of a district's stretches are in the text.
inline fn Sorter.exit_spots(self, home: Int, count: Size) -> List<u32> {
  var spots = List.filled(count, u32(0)), filled = 0
  for page, bounds in @bounds {
    start = page * page_size
    own = @offsets[start + bounds[home]..start + bounds[home + 1]]
    edit part = spots[filled..filled + own.size]
    for at in 0..own.size { part[at] = u32(start) | u32(own[at]) }
    filled += own.size
  }

  spots
}

// Makes a key of the turns before `end` in the text, latest first. Stretches with the same whole
// history may be in any order, so the exit follows a trip's start, which makes for longer runs.
inline fn Sorter.key(self, shape: KeyShape, end: Int, exit: u32, index: Size) -> u64 {
  var key: u64 = 0, has_more: u64 = 1
  last = u64(exit) & ((u64(1) << shape.symbol_bits) - 1)
  for slot in 1..=shape.slots {
    symbol = if slot <= end { u64(@symbols[@text[end - slot]]) } else { 0 }
    key = (key <<% shape.symbol_bits) | ((symbol | (last *% u64(symbol == 0))) *% has_more)
    has_more &= u64(symbol != 0)
  }

  (((key <<% 1) | has_more) <<% shape.index_bits) | u64(index)
}

// Sorts a tie's keys, and adds the ties that are left among them.
inline fn sort_keys(edit keys: [u64], tie: Tie, shape: KeyShape, edit ties: List<Tie>) {
  if tie.end - tie.start < 2 { return }
  numbers.sort_u64s(edit keys[tie.start..tie.end])

  var at = tie.start + 1
  while at < tie.end {
    history = keys[at - 1] >> shape.index_bits
    if (history | 1) != keys[at] >> shape.index_bits {
      at += 1
      continue
    }

    start = at - 1
    while at < tie.end and keys[at] >> shape.index_bits == history { at += 1 }
    if at - start > 1 {
      ties.push(Tie { start, end: at, depth: tie.depth + shape.slots })
    }

    at += 1
  }
}
