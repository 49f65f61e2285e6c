// Works out, from the counts of the turns alone, which numbers each street's stretches will have.
//
// A *stretch* is one trip's drive along one street, from the turn that joined the street, its
// *entry*, to the turn that left it, its *exit*. Stretches are numbered in order of entry.

import parallel
import ./network { Segment }
import ./streets { Streets }
import ./turns { Turn, unseen }

// Turns in order of the place where they're taken, and then of the segment at their other end.
pub type Ranking {
  // For each rank, the turn's number.
  pub readonly numbers: List<u32>,
  // For each turn, its rank, or `unseen` if it's left out.
  pub readonly ranks: List<u32>,
  // The turns at place n have the ranks from `bounds[n]` up to `bounds[n + 1]`.
  pub readonly bounds: List<u32>,
}

// `ends` gives the segment where a turn is taken and the one at its other end, or none to skip it.
inline fn Ranking.of(
  streets: Streets,
  turns: [Turn],
  ends: fn(Turn) -> (Segment, Segment)?,
) -> Ranking {
  var bounds = List.filled(streets.places.size + 1, u32(0))
  for turn in turns {
    if ends(turn) is some((segment, _)) { bounds[streets.places[segment]] += 1 }
  }

  for place in 1..bounds.size { bounds[place] += bounds[place - 1] }

  // Each key is the other segment and then the turn's number.
  var keys = List.filled(bounds[bounds.size - 1], u64(0))
  for number, turn in turns {
    (segment, other) = ends(turn) else continue
    edit bound = bounds[streets.places[segment]]
    bound -= 1
    keys[bound] = (u64(other) << 32) | u64(number)
  }

  for place in 1..bounds.size {
    if bounds[place] - bounds[place - 1] > 1 { keys[bounds[place - 1]..bounds[place]].sort() }
  }

  numbers = keys.map(key => u32.wrap(key))
  var ranks = List.filled(turns.size, unseen)
  for rank, number in numbers { ranks[number] = u32(rank) }
  Ranking { numbers, ranks, bounds }
}

pub type Layout {
  pub readonly streets: Streets,
  pub readonly turns: List<Turn>,
  pub readonly entries: Ranking,
  pub readonly exits: Ranking,
  // The stretches with entry n have the numbers from `firsts[n]` up to `firsts[n + 1]`.
  pub readonly firsts: List<u32>,
}

// `counts` says how often each turn was taken.
pub fn Layout.new(take streets: Streets, take turns: List<Turn>, counts: [u32]) -> Layout {
  (entries, exits) = parallel.both_complete(
    () => Ranking.of(streets, turns, turn => {
      if turn.is_end() or streets.is_straight(turn) { none } else { (turn.to, turn.from) }
    }),
    () => Ranking.of(streets, turns, turn => {
      if turn.is_start() or streets.is_straight(turn) { none } else { (turn.from, turn.to) }
    }),
  )

  var firsts = List.filled(entries.numbers.size + 1, u32(0))
  for rank, number in entries.numbers { firsts[rank + 1] = firsts[rank] + counts[number] }
  Layout { streets, turns, entries, exits, firsts }
}

// How many stretches began at places before this one.
pub fn Layout.stretches_before(self, place: Int) -> u32 { @firsts[@entries.bounds[place]] }

pub fn Layout.stretch_count(self) -> u32 { @firsts[@firsts.size - 1] }

// Whole streets that one thread sorts and writes. Each pair is a start and an end.
pub data District {
  streets: (Size, Size),
  places: (u32, u32),
  entries: (u32, u32),
  exits: (u32, u32),
  stretches: (u32, u32),
}

// Divides the streets into districts that have at least `min_stretches` each, except for the last.
pub fn Layout.districts(self, min_stretches: Int) -> List<District> {
  bounds = @streets.bounds[..]
  var found = List<District>(), first: Size = 0
  for street in 1..bounds.size {
    (start, end) = (bounds[first], bounds[street])
    stretches = (@stretches_before(start), @stretches_before(end))
    if stretches.1 - stretches.0 < min_stretches and street < bounds.size - 1 { continue }
    found.push(District {
      streets: (first, street),
      places: (start, end),
      entries: (@entries.bounds[start], @entries.bounds[end]),
      exits: (@exits.bounds[start], @exits.bounds[end]),
      stretches,
    })

    first = street
  }

  found
}
