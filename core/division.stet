// Divides a route into the fewest pieces that each have enough passages.

import ./network { Segment }
import ./records { Records }

// The part of a route from position `start` up to `end`, and its passages. A thin piece is a single
// segment that has too few even by itself.
pub data Piece { start: Size, end: Size, count: Size, is_thin: Bool }

// The pieces run from 0 to `size`, in order, with no gap or overlap.
pub spec fn covers(pieces: [Piece], size: Int) -> Bool {
  if pieces.size == 0 { return size == 0 }
  pieces[0].start == 0
    and pieces[pieces.size - 1].end == size
    and (every piece in pieces { piece.start < piece.end })
    and every at in 1..pieces.size { pieces[at - 1].end == pieces[at].start }
}

pub spec fn is_enough_or_flagged(piece: Piece, min_passages: Int) -> Bool {
  piece.is_thin == (piece.count < min_passages)
    and (not piece.is_thin or piece.end == piece.start + 1)
}

// Every part of a well-traveled piece is well traveled too. So taking the longest piece each time
// never leaves more to do than a shorter one would, and gives the fewest.
pub fn divide(records: Records, route: [Segment], min_passages: Int) -> List<Piece> {
  claim covers(result, route.size)
  claim every piece in result { is_enough_or_flagged(piece, min_passages) }

  var pieces = List<Piece>(), start: Size = 0
  while start < route.size {
    decreases route.size - start

    piece = longest_piece(records, route, start, min_passages)
    pieces.push(piece)
    start = piece.end
  }

  pieces
}

fn longest_piece(records: Records, route: [Segment], start: Size, min_passages: Int) -> Piece {
  require start < route.size
  claim result.start == start and start < result.end <= route.size
  claim is_enough_or_flagged(result, min_passages)

  var visits = records.all_visits(route[start]), end = start + 1
  is_thin = visits.count() < min_passages
  while not is_thin and end < route.size {
    longer = records.turn(visits, route[end])
    if longer.count() < min_passages { break }
    visits = longer
    end += 1
  }

  Piece { start, end, count: visits.count(), is_thin }
}
