// Searches for an estimate's pieces, and adds up their times. A range of cars doesn't say how many
// are timed along a part of a route, so each part that's tried is followed by itself.

part of tripindex

fn Index.divide_timed(self, route: [Segment], min_passages: Int) -> List<Piece> {
  require route.size > 0
  claim covers(result, route.size)
  claim every piece in result {
    is_enough_or_flagged(piece, min_passages) and @is_longest_timed(route, piece, min_passages)
  }

  if min_passages <= 0 {
    count = @follow_part(route).timed_count()
    return [Piece { start: 0, end: route.size, count, is_thin: false }]
  }

  var pieces = List<Piece>(), start: Size = 0
  while start < route.size {
    decreases route.size - start

    reached = @furthest_timed(route, start, min_passages)
    end = max(reached, start + 1)
    count = @follow_part(route[start..end]).timed_count()
    pieces.push(Piece { start, end, count, is_thin: reached == start })
    start = end
  }

  pieces
}

// Returns the end of the longest part from `start` that has enough timed passages, or `start` if
// none has. That takes a few counts for each doubling of its length.
fn Index.furthest_timed(self, route: [Segment], start: Size, min_passages: Int) -> Size {
  require start <= route.size
  claim start <= result <= route.size
  claim result == start or @timed_count_of(route[start..result]) >= min_passages
  claim result == route.size or @timed_count_of(route[start..result + 1]) < min_passages

  var end = start, too_far = route.size + 1
  while end + 1 < too_far {
    invariant start <= end < too_far <= route.size + 1

    // The part up to `end` has enough, and the one up to `too_far` doesn't.
    invariant end == start or @timed_count_of(route[start..end]) >= min_passages
    invariant too_far > route.size or @timed_count_of(route[start..too_far]) < min_passages
    decreases too_far - end

    // The part doubles for as long as that's no more than half of what's left to search.
    tried = end + min(max(end - start, 1), (too_far - end) / 2)
    if @has_enough_timed(route[start..tried], min_passages) { end = tried } else { too_far = tried }
  }

  end
}

fn Index.has_enough_timed(self, part: [Segment], min_passages: Int) -> Bool {
  claim result == (@timed_count_of(part) >= min_passages)

  @follow_part(part).timed_count_until(min_passages) >= min_passages
}

fn Index.follow_part(self, part: [Segment]) -> Passages {
  from self

  @follow(part) catch _ {
    panic("a part of a route that can be driven can be driven too")
  }
}

fn total_time(pieces: [TimedPiece]) -> Int? {
  claim is_total(pieces, result)

  var total = 0
  for piece in pieces { total += try piece.time }
  total
}
