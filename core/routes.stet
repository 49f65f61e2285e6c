// Checks a route and finds its turns, in one pass. A step straight along a street is known to be
// connected, so only the turns need a look at the roads.

import masks
import cpu/simd
import ./network { Link, RouteError, Segment, check_route, is_drivable, is_first_fault, outside }

// A route's steps are tested a row at a time, and a block's turns are gathered into one u64.
const row_size = 16
const block_size = 64

// A caller's route is seldom in the cache, so this many lines of it are asked for at once.
const prefetched_lines = 12

// The roads, and for each, the segment that's `ahead` of it in its street, or else `outside`.
pub type Network { pub readonly links: List<Link>, pub readonly ahead: List<Segment> }
  where links.size <= outside and ahead.size == links.size and every segment in 0..ahead.size {
    next = ahead[segment]
    next == outside or (next < links.size and links[segment].to == links[next].from)
  }

pub fn Network.new(take links: List<Link>, take ahead: List<Segment>) -> Network {
  Network { links, ahead }
}

pub fn Network.size_in_bytes(self) -> Int { 8 * @links.size + 4 * @ahead.size }

// Calls `on_turn` with each position in a route whose segment isn't ahead of the one before. If the
// route is refused, some of those calls may have been made.
pub inline fn Network.each_turn(self, route: [Segment], on_turn: fn(Size)) fails RouteError {
  claim succeeds == is_drivable(@links, route)
  claim if fails fault { is_first_fault(@links, route, fault) }

  if not @try_each_turn(route, on_turn) {
    check_route(@links, route)
    panic("a route that can be driven was refused")
  }
}

spec fn is_joined(links: [Link], route: [Segment], step: Int) -> Bool {
  route[step] < links.size
    and (route[step + 1] >= links.size or links[route[step]].to == links[route[step + 1]].from)
}

// The step is from a known segment, and goes straight on unless its bit is set.
spec fn is_noted(ahead: [Segment], route: [Segment], step: Int, is_set: Bool) -> Bool {
  route[step] < ahead.size and (is_set or ahead[route[step]] == route[step + 1])
}

inline fn Network.try_each_turn(self, route: [Segment], on_turn: fn(Size)) -> Bool {
  claim if result { is_drivable(@links, route) }

  for line in 0..prefetched_lines { route.prefetch(16 * line) }
  if route.is_empty() or route[route.size - 1] >= @ahead.size { return false }

  var start: Size = 0, is_connected = true
  while start < route.size - 1 {
    invariant if is_connected {
      every step in 0..min(start, route.size - 1) { is_joined(@links, route, step) }
    }

    var turning = turns_in_block(@ahead, route, start) else return false
    while turning != 0 {
      invariant if is_connected {
        every step in 0..min(start + block_size, route.size - 1) {
          has_bit(turning, step - start) or is_joined(@links, route, step)
        }
      }

      at = start + masks.first_set_bit(turning) + 1
      if route[at] >= @links.size { return false }
      is_connected &= @links[route[at - 1]].to == @links[route[at]].from
      on_turn(at)
      turning = masks.clear_first_set_bit(turning)
    }

    start = min(start + block_size, route.size)
  }

  is_connected
}

// Turns are too irregular to branch on, so this returns a bit for each step from `start` on.
inline fn turns_in_block(ahead: [Segment], route: [Segment], start: Size) -> u64? {
  require ahead.size > 0, start < route.size - 1, route.size > row_size or start == 0
  claim if result is some(bits) {
    every step in start..min(start + block_size, route.size - 1) {
      is_noted(ahead, route, step, has_bit(bits, step - start))
    }
  }

  var turning: u64 = 0, first = start
  steps = route.size - 1
  if steps < row_size {
    for at in 0..steps {
      if route[at] >= ahead.size { return none }
      turning = with_bits(turning, u16(ahead[route[at]] != route[at + 1]), 0, at)
    }

    return turning
  }

  end = min(start + block_size, steps)
  while first < end {
    // The route's last row overlaps the one before.
    at = min(first, steps - row_size)
    row = try turns_in_row(ahead, route[at..at + row_size + 1])
    turning = with_bits(turning, row, first - at, first - start)
    first += row_size
  }

  turning
}

// Sets the bits from `to` on that a row has from `from` on.
inline fn with_bits(bits: u64, row: u16, from: Int, to: Int) -> u64 {
  require 0 <= from < row_size, 0 <= to < block_size
  claim every k in 0..64 {
    has_bit(result, k) == (has_bit(bits, k) or (k >= to and has_bit(row, k - to + from)))
  }

  bits | ((u64(row) >> from) <<% to)
}

inline fn turns_in_row(ahead: [Segment], row: [Segment]) -> u16? {
  require row.size == row_size + 1, ahead.size > 0
  claim if result is some(bits) {
    every k in 0..row_size { is_noted(ahead, row, k, has_bit(bits, k)) }
  }

  simd.enable_gathers()
  last = u32(min(ahead.size - 1, outside))
  if masks.bitmask_x16(k => row[k] > last) != 0 { return none }

  // The `min` changes nothing after that test, but lets the loop be a gather with no guard.
  var expected = [u32(0); row_size]
  for k in 0..row_size { expected[k] = ahead[min(row[k], last)] }
  masks.bitmask_x16(k => expected[k] != row[k + 1])
}
