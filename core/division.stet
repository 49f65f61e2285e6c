// Divides a route into the fewest pieces that each have enough passages.

import ./following { RouteTurn }
import ./network { Segment }
import ./records { Records }

// The part of a route from position `start` up to `end`, and its passages. A thin piece is a single
// segment that has too few even by itself.
pub data Piece { start: Size, end: Size, count: Size, is_thin: Bool }

// The pieces run from 0 to `size`, in order, with no gap or overlap.
pub spec fn covers(pieces: [Piece], size: Int) -> Bool {
  if pieces.size == 0 { return size == 0 }
  pieces[0].start == 0
    and pieces[pieces.size - 1].end == size
    and (every piece in pieces { piece.start < piece.end })
    and every at in 1..pieces.size { pieces[at - 1].end == pieces[at].start }
}

pub spec fn is_enough_or_flagged(piece: Piece, min_passages: Int) -> Bool {
  piece.is_thin == (piece.count < min_passages)
    and (not piece.is_thin or piece.end == piece.start + 1)
}

// Every part of a well-traveled piece is well traveled too. So taking the longest piece each time
// never leaves more to do than a shorter one would, and gives the fewest.
pub simd fn divide(
  records: Records,
  route: [Segment],
  turns: [RouteTurn],
  min_passages: Int,
) -> List<Piece> {
  claim covers(result, route.size)
  claim every piece in result { is_enough_or_flagged(piece, min_passages) }

  for turn in turns { records.prefetch_arrivals(turn.exit, route[turn.at]) }
  var pieces = List<Piece>(), start: Size = 0, turns_left = turns
  while start < route.size {
    decreases route.size - start

    if turns_left.first()?.at == start { turns_left = turns_left[1..] }
    (piece, taken) = longest_piece(records, route, turns_left, start, min_passages)
    pieces.push(piece)
    turns_left = turns_left[taken..]
    start = piece.end
  }

  pieces
}

// `turns` has the route's turns after `start`. Also returns how many of them the piece takes.
inline fn longest_piece(
  records: Records,
  route: [Segment],
  turns: [RouteTurn],
  start: Size,
  min_passages: Int,
) -> (Piece, Size) {
  require start < route.size
  claim result.0.start == start and start < result.0.end <= route.size
  claim is_enough_or_flagged(result.0, min_passages)

  var visits = records.all_visits(route[start])
  if visits.count < min_passages {
    return (Piece { start, end: start + 1, count: visits.count, is_thin: true }, 0)
  }

  // If enough cars took a turn, then enough drove the stretch before it.
  var joined = start, stop = route.size, taken: Size = 0
  for turn in turns {
    at = turn.at
    if at <= joined { panic("a route's turns are in order") }
    longer = records.turn(visits, turn.exit, route[at])
    if longer.count < min_passages {
      stop = at
      break
    }

    (visits, joined, taken) = (longer, at, taken + 1)
  }

  (steps, reached) = records.drive(visits, route[joined..stop], min_passages)
  (Piece { start, end: joined + steps + 1, count: reached.count, is_thin: false }, taken)
}
