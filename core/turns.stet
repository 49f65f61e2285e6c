// Numbers the turns that trips have taken, in the order in which they were first seen.

import ./network { Segment, outside }

// No turn has this number, since the index's capacity leaves room for fewer.
pub const unseen: u32 = 0xffff_ffff

// A step from one segment to the next. Starting a trip and ending one are turns too.
pub data Turn { from: Segment, to: Segment }

pub fn Turn.is_start(self) -> Bool { @from == outside }
pub fn Turn.is_end(self) -> Bool { @to == outside }

// Enough for a crossroads. Any other turns from a segment are found in a Map.
const slot_count = 4

// The first turns that were seen from one segment. They're used in order, and all searched at once.
type Slots {
  nexts: [Segment; slot_count] = [outside; slot_count],
  numbers: [u32; slot_count] = [unseen; slot_count],
}

pub type Turns {
  pub readonly all: List<Turn> = [],
  // These three have an item for each segment.
  starts: List<u32>,
  ends: List<u32>,
  slots: List<Slots>,
  overflow: Map<Turn, u32> = Map(),
}
  claim @starts.size <= outside and @ends.size == @starts.size and @slots.size == @starts.size
  claim every to, number in @starts { may_name(@all, number, Turn { from: outside, to: u32(to) }) }
  claim every from, number in @ends {
    may_name(@all, number, Turn { from: u32(from), to: outside })
  }
  claim every from, slots in @slots { slots.are_right(@all, u32(from)) }
  claim every turn, number in @overflow { may_name(@all, number, turn) }

pub spec fn names(all: [Turn], number: u32, turn: Turn) -> Bool {
  number < all.size and all[number] == turn
}

pub spec fn may_name(all: [Turn], number: u32, turn: Turn) -> Bool {
  number == unseen or names(all, number, turn)
}

// Each slot that's in use has its turn's number, and no two have the same turn.
spec fn Slots.are_right(self, all: [Turn], from: Segment) -> Bool {
  every k in 0..slot_count {
    may_name(all, @numbers[k], Turn { from, to: @nexts[k] }) and every j in 0..k {
      @numbers[j] == unseen or @numbers[k] == unseen or @nexts[j] != @nexts[k]
    }
  }
}

pub fn Turns.new(segment_count: Size) -> Turns {
  require segment_count <= outside

  Turns {
    starts: List.filled(segment_count, unseen),
    ends: List.filled(segment_count, unseen),
    slots: List.filled(segment_count, Slots {}),
  }
}

// Returns a turn's number, or `unseen`.
pub inline fn Turns.find(self, turn: Turn) -> u32 {
  claim may_name(@all, result, turn)
  claim if result == unseen and not turn.is_start() and not turn.is_end() {
    turn.from < @slots.size and every k in 0..slot_count {
      @slots[turn.from].nexts[k] != turn.to or @slots[turn.from].numbers[k] == unseen
    }
  }

  if turn.is_start() { return @starts[turn.to] }
  if turn.is_end() { return @ends[turn.from] }

  // The complement of `unseen` is 0, so the slots that don't match add nothing.
  slots = @slots[turn.from]
  var complement: u32 = 0
  for k in 0..slot_count {
    invariant if complement == 0 {
      every j in 0..k { slots.nexts[j] != turn.to or slots.numbers[j] == unseen }
    } else {
      any j in 0..k {
        slots.nexts[j] == turn.to and slots.numbers[j] == ~complement
      }
    }

    complement |= ~slots.numbers[k] * u32(slots.nexts[k] == turn.to)
  }

  if complement != 0 { ~complement } else { @overflow.get(turn) else unseen }
}

// Returns a turn's number, and gives it one if it's new.
pub fn Turns.number(edit self, turn: Turn) -> u32 {
  claim names(@all, result, turn) and (old @all).is_prefix_of(@all)

  found = @find(turn)
  if found != unseen { return found }

  number = u32(@all.size)
  @all.push(turn)
  if turn.is_start() {
    @starts[turn.to] = number
  } else if turn.is_end() {
    @ends[turn.from] = number
  } else if @slots[turn.from].numbers.find(unseen) is some(k) {
    @slots[turn.from].nexts[k] = turn.to
    @slots[turn.from].numbers[k] = number
  } else {
    @overflow[turn] = number
  }

  number
}
