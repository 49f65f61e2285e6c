// The steps by which a route is shown to have just the turns that were found.

part of routes

spec fn is_joined(links: [Link], route: [Segment], step: Int) -> Bool {
  route[step] < links.size
    and (route[step + 1] >= links.size or links[route[step]].to == links[route[step + 1]].from)
}

// The step is from a known segment, and goes straight on exactly if its bit isn't set.
spec fn is_noted(ahead: [Segment], route: [Segment], step: Int, is_set: Bool) -> Bool {
  route[step] < ahead.size and is_set == (ahead[route[step]] != route[step + 1])
}

proof fn no_turns_between(ahead: [Segment], route: [Segment], start: Size, end: Size) {
  require 1 <= start <= end <= route.size
  require every step in start - 1..end - 1 { is_straight(ahead, route[step], route[step + 1]) }
  claim turns_before(ahead, route, end) == turns_before(ahead, route, start)
}

// A route goes straight on between one of its turns and the next.
pub proof fn turns_have_no_gaps(ahead: [Segment], route: [Segment], end: Size) {
  require 1 <= end <= route.size
  decreases end

  spec turns = turns_before(ahead, route, end)
  claim every at in turns { not is_straight(ahead, route[at - 1], route[at]) }
  claim every k in 0..=turns.size {
    goes_straight(
      ahead,
      route,
      if k == 0 { 0 } else { turns[k - 1] },
      if k == turns.size { end } else { turns[k] },
    )
  }

  if end > 1 { turns_have_no_gaps(ahead, route, end - 1) }
}
