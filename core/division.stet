// Divides a route into the fewest pieces that each have enough passages.

part proofs/division

import ./following { Joined, RouteTurn, count_between, joined, lists_turns, stays_joined }
import ./network { Segment }
import ./records { Records }
import ./routes { goes_straight }

// The part of a route from position `start` up to `end`, and its passages. A thin piece is a single
// segment that has too few even by itself.
pub data Piece { start: Size, end: Size, count: Size, is_thin: Bool }

// The pieces run from 0 to `size`, in order, with no gap or overlap.
pub spec fn covers(pieces: [Piece], size: Int) -> Bool {
  if pieces.size == 0 { return size == 0 }
  pieces[0].start == 0
    and pieces[pieces.size - 1].end == size
    and (every piece in pieces { piece.start < piece.end })
    and every at in 1..pieces.size { pieces[at - 1].end == pieces[at].start }
}

pub spec fn is_enough_or_flagged(piece: Piece, min_passages: Int) -> Bool {
  piece.is_thin == (piece.count < min_passages)
    and (not piece.is_thin or piece.end == piece.start + 1)
}

// The piece has the count that the records give, and unless it's thin, one more segment would leave
// it with too few.
pub spec fn is_longest(
  ahead: [Segment],
  records: Records,
  route: [Segment],
  piece: Piece,
  min_passages: Int,
) -> Bool {
  piece.start < piece.end <= route.size
    and piece.count == count_between(ahead, records, route, piece.start, piece.end)
    and (piece.is_thin
      or piece.end == route.size
      or count_between(ahead, records, route, piece.start, piece.end + 1) < min_passages)
}

// Every part of a well-traveled piece is well traveled too. So taking the longest piece each time
// never leaves more to do than a shorter one would, and gives the fewest.
pub simd fn divide(
  ahead: ProofOnly<List<Segment>>,
  records: Records,
  route: [Segment],
  turns: [RouteTurn],
  min_passages: Int,
) -> List<Piece> {
  proved require lists_turns(ahead, records, route, 0, turns)
  claim covers(result, route.size)
  claim every piece in result { is_enough_or_flagged(piece, min_passages) }
  claim every piece in result { is_longest(ahead, records, route, piece, min_passages) }

  if min_passages <= 0 {
    count = following.follow(ahead, records, route, turns).count
    return [Piece { start: 0, end: route.size, count, is_thin: false }]
  }

  for turn in turns { records.prefetch_arrivals(turn.exit, route[turn.at]) }
  var pieces = List<Piece>(), start: Size = 0, turns_left = turns
  while start < route.size {
    invariant lists_turns(ahead, records, route, max(start - 1, 0), turns_left)
    decreases route.size - start

    if turns_left.first()?.at == start { turns_left = turns_left[1..] }
    (piece, taken) = longest_piece(ahead, records, route, turns_left, start, min_passages)
    pieces.push(piece)
    turns_left = turns_left[taken..]
    start = piece.end
  }

  pieces
}

// `turns` has the route's turns after `start`. Also returns how many of them the piece takes.
inline fn longest_piece(
  ahead: ProofOnly<List<Segment>>,
  records: Records,
  route: [Segment],
  turns: [RouteTurn],
  start: Size,
  min_passages: Int,
) -> (Piece, Size) {
  require start < route.size, min_passages > 0
  proved require lists_turns(ahead, records, route, start, turns)
  claim result.0.start == start and start < result.0.end <= route.size
  claim is_enough_or_flagged(result.0, min_passages)
  claim is_longest(ahead, records, route, result.0, min_passages)
  claim result.1 <= turns.size
    and lists_turns(ahead, records, route, result.0.end - 1, turns[result.1..])

  var visits = records.all_visits(route[start])
  if visits.count < min_passages {
    return (Piece { start, end: start + 1, count: visits.count, is_thin: true }, 0)
  }

  // If enough cars took a turn, then enough drove the straight part before it.
  var at = start, stop = route.size, taken: Size = 0
  for k, turn in turns {
    invariant taken == k and stop == route.size and visits.count >= min_passages
    invariant at == if k == 0 { start } else { turns[k - 1].at }
    invariant start <= at < route.size
      and joined(ahead, records, route, start, at + 1) == Joined { at, visits }

    proof stays_joined(ahead, records, route, start, at, turn.at)
    longer = records.turn(visits, turn.exit, route[turn.at])
    prove joined(ahead, records, route, start, turn.at + 1)
      == Joined { at: turn.at, visits: longer }
    if longer.count < min_passages {
      proof count_along(ahead, records, route, start, turn.at, turn.at + 1, 0)
      stop = turn.at
      break
    }

    (visits, at, taken) = (longer, turn.at, taken + 1)
  }

  (steps, reached) = records.drive(visits, route[at..stop], min_passages)
  proof count_along(ahead, records, route, start, at, stop, steps)
  proof if at + steps + 1 < stop {
    count_along(ahead, records, route, start, at, stop, steps + 1)
  }

  (Piece { start, end: at + steps + 1, count: reached.count, is_thin: false }, taken)
}
