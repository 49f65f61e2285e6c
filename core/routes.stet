// Checks a route and finds its turns, in one pass. A step straight along a street is known to be
// connected, so only the turns need a look at the roads.

part proofs/routes

import masks
import cpu/simd
import ./network {
  Link, RouteError, Segment, check_route, is_drivable, is_first_fault, link_bytes, outside,
}

// A route's steps are tested a row at a time, and a block's turns are gathered into one u64.
const row_size = 16
const block_size = 64

// A caller's route is seldom in the cache, so this many lines of it are asked for at once.
const prefetched_lines = 12

// The roads, and for each, the segment that's `ahead` of it in its street, or else `outside`.
pub type Network { pub readonly links: List<Link>, pub readonly ahead: List<Segment> }
  where links.size <= outside and ahead.size == links.size and every segment in 0..ahead.size {
    next = ahead[segment]
    next == outside or (next < links.size and links[segment].to == links[next].from)
  }

pub fn Network.new(take links: List<Link>, take ahead: List<Segment>) -> Network {
  Network { links, ahead }
}

pub fn Network.size_in_bytes(self) -> Int { link_bytes * @links.size + 4 * @ahead.size }

// A car that drives from one segment to the other stays on its street.
pub spec fn is_straight(ahead: [Segment], from: Segment, to: Segment) -> Bool {
  from < ahead.size and ahead[from] == to
}

// The positions before `end` at which a route's segment isn't straight ahead of the one before.
pub spec fn turns_before(ahead: [Segment], route: [Segment], end: Size) -> List<Size> {
  require end <= route.size
  decreases end
  claim every at in result { 1 <= at < end }

  if end <= 1 { return [] }
  earlier = turns_before(ahead, route, end - 1)
  if is_straight(ahead, route[end - 2], route[end - 1]) { earlier } else { earlier + [end - 1] }
}

// Each step of the route from position `start` to just before `end` goes straight on.
pub spec fn goes_straight(ahead: [Segment], route: [Segment], start: Int, end: Int) -> Bool {
  0 <= start < end <= route.size
    and every at in start + 1..end { is_straight(ahead, route[at - 1], route[at]) }
}

spec fn items_before<T: Exact>(
  ahead: [Segment],
  route: [Segment],
  end: Size,
  make: fn(Size, Segment, Segment) -> T,
) -> List<T> {
  require end <= route.size

  turns_before(ahead, route, end).map(at => make(at, route[at - 1], route[at]))
}

// Pushes an item for each of a route's turns, which `make` makes from its position and the segments
// that it's from and to. If the route is refused, nothing is pushed.
pub inline fn Network.push_turns<T: Plain>(
  self,
  route: [Segment],
  edit out: List<T>,
  make: fn(Size, Segment, Segment) -> T,
) fails RouteError {
  claim succeeds == is_drivable(@links, route)
  claim if fails fault {
    is_first_fault(@links, route, fault) and identical(out, old out)
  }

  claim if succeeds {
    identical(out, old out + items_before(@ahead, route, route.size, make))
  }

  claim never panics

  old_size = out.size
  if not @try_push_turns(route, edit out, make) {
    out.truncate(old_size)
    check_route(@links, route)
    never
  }
}

inline fn Network.try_push_turns<T: Plain>(
  self,
  route: [Segment],
  edit out: List<T>,
  make: fn(Size, Segment, Segment) -> T,
) -> Bool {
  claim result == is_drivable(@links, route)
  claim out.size >= (old out).size and identical(out[..(old out).size], old out)
  claim if result {
    identical(out, old out + items_before(@ahead, route, route.size, make))
  }

  for line in 0..prefetched_lines { route.prefetch(16 * line) }
  if route.is_empty() or route[route.size - 1] >= @ahead.size { return false }

  // The turns before this position have been pushed.
  spec var done = 1
  var start: Size = 0, is_connected = true
  while start < route.size - 1 {
    invariant start % block_size == 0 or start == route.size
    invariant done == min(start + 1, route.size)
    invariant is_connected == every step in 0..done - 1 { is_joined(@links, route, step) }
    invariant identical(out, old out + items_before(@ahead, route, done, make))

    var turning = turns_in_block(@ahead, route, start) else return false
    spec end = min(start + block_size + 1, route.size)
    prove every step in start..end - 1 { route[step + 1] < @ahead.size or step == end - 2 }
    while turning != 0 {
      invariant start < done <= end
      invariant every k in 0..64 {
        has_bit(turning, k)
          == (done <= start + k + 1 < end and @ahead[route[start + k]] != route[start + k + 1])
      }

      invariant is_connected == every step in 0..done - 1 { is_joined(@links, route, step) }
      invariant identical(out, old out + items_before(@ahead, route, done, make))

      at = start + masks.first_set_bit(turning) + 1
      if route[at] >= @links.size { return false }
      prove every step in done - 1..at - 1 {
        not has_bit(turning, step - start) and @ahead[route[step]] == route[step + 1]
      }

      proof no_turns_between(@ahead, route, done, at)
      is_connected &= @links[route[at - 1]].to == @links[route[at]].from
      out.push(make(at, route[at - 1], route[at]))
      turning = masks.clear_first_set_bit(turning)
      spec done = at + 1
    }

    prove every step in done - 1..end - 1 {
      not has_bit(turning, step - start) and @ahead[route[step]] == route[step + 1]
    }

    proof no_turns_between(@ahead, route, done, end)
    spec done = end
    start = min(start + block_size, route.size)
  }

  is_connected
}

// Turns are too irregular to branch on, so this returns a bit for each step from `start` on.
inline fn turns_in_block(ahead: [Segment], route: [Segment], start: Size) -> u64? {
  require ahead.size > 0, start < route.size - 1, route.size > row_size or start == 0
  spec last = min(start + block_size, route.size - 1)
  claim if result is none {
    any segment in route { segment >= ahead.size }
  }

  claim if result is some(bits) {
    (every step in start..last { is_noted(ahead, route, step, has_bit(bits, step - start)) })
      and every k in last - start..64 { not has_bit(bits, k) }
  }

  var turning: u64 = 0, first = start
  steps = route.size - 1
  if steps < row_size {
    for at in 0..steps {
      if route[at] >= ahead.size { return none }
      turning = with_bits(turning, u16(ahead[route[at]] != route[at + 1]), 0, at)
    }

    return turning
  }

  end = min(start + block_size, steps)
  while first < end {
    invariant every step in start..min(first, end) {
      is_noted(ahead, route, step, has_bit(turning, step - start))
    }

    invariant every k in min(first, end) - start..64 { not has_bit(turning, k) }

    // The route's last row overlaps the one before.
    at = min(first, steps - row_size)
    row = try turns_in_row(ahead, route[at..at + row_size + 1])
    turning = with_bits(turning, row, first - at, first - start)
    first += row_size
  }

  turning
}

// Sets the bits from `to` on that a row has from `from` on.
inline fn with_bits(bits: u64, row: u16, from: Int, to: Int) -> u64 {
  require 0 <= from < row_size, 0 <= to < block_size
  claim every k in 0..64 {
    has_bit(result, k) == (has_bit(bits, k) or (k >= to and has_bit(row, k - to + from)))
  }

  bits | ((u64(row) >> from) <<% to)
}

inline fn turns_in_row(ahead: [Segment], row: [Segment]) -> u16? {
  require row.size == row_size + 1, ahead.size > 0
  claim if result is none {
    any segment in row { segment >= ahead.size }
  }

  claim if result is some(bits) {
    every k in 0..row_size { is_noted(ahead, row, k, has_bit(bits, k)) }
  }

  simd.enable_gathers()
  last = u32(min(ahead.size - 1, outside))
  if masks.bitmask_x16(k => row[k] > last) != 0 { return none }

  // The `min` changes nothing after that test, but lets the loop be a gather with no guard.
  var expected = [u32(0); row_size]
  for k in 0..row_size { expected[k] = ahead[min(row[k], last)] }
  masks.bitmask_x16(k => expected[k] != row[k + 1])
}
