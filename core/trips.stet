// Keeps trips as the turns that they took, leaving out each step straight along a street.

import parallel
import ./network { Road, RouteError, Segment, connect_alike, links_of, is_drivable, outside }
import ./routes { Network }
import ./streets { Streets }
import ./turns { Turn, Turns, unseen }

// How many turns of the text one thread takes at a time.
pub const page_size = 1 << 16

const max_pending = 8 * page_size

// The streets are chosen again each time that the text grows by this factor.
const review_growth = 8

pub type Trips {
  pub readonly network: Network,
  pub readonly turns: Turns,
  pub readonly streets: Streets,
  // The numbers of each trip's turns, from its start to its end, with the trips laid end to end.
  pub readonly text: List<u32> = [],
  // The latest trips' turns, which join the text in batches so that all cores can number
  // them.
  pending: List<Turn> = [],
  next_review: Int,
}

pub fn Trips.new(roads: [Road]) -> Trips {
  claim connect_alike(roads, result.network.links) and result.text.size == 0

  turns = Turns(roads.size)
  streets = Streets(roads.size, [], [])
  next_review = page_size + review_growth * roads.size
  Trips { network: Network(links_of(roads), streets.ahead), turns, streets, next_review }
}

// Adds a trip, or refuses it and changes nothing.
pub simd fn Trips.add(edit self, trip: [Segment]) fails RouteError {
  if trip.is_empty() { fail :empty }

  @pending.push(Turn { from: outside, to: trip[0] })
  @network.push_turns(trip, edit @pending, (_, from, to) => Turn { from, to }) catch e {
    _ = @pending.pop()
    fail e
  }

  @pending.push(Turn { from: trip[trip.size - 1], to: outside })
  if @pending.size >= min(@next_review, max_pending) {
    @number_pending()
    if @text.size >= @next_review { _ = @review() }
  }
}

fn Trips.number_pending(edit self) {
  first = @text.size
  @text.grow_by(@pending.size, 0)
  edit numbers = @text[first..]
  numbers.parallel_chunks(4096, (start, edit chunk) => {
    for at in 0..chunk.size { chunk[at] = @turns.find(@pending[start + at]) }
  })

  for at in 0..numbers.size {
    if numbers[at] == unseen { numbers[at] = @turns.number(@pending[at]) }
  }

  @pending.clear()
}

// Chooses the streets that suit all of the trips so far, and rewrites the text for them. Returns
// how often each turn was taken, including those that go straight on.
pub fn Trips.review(edit self) -> List<u32> {
  @number_pending()
  counts = @count_turns()
  streets = Streets(@streets.ahead.size, @turns.all, counts)
  if streets.ahead != @streets.ahead {
    @text = @rewritten(streets)
    @network = Network(@network.links, streets.ahead)
  }

  // The same streets may be laid in another order, which mustn't depend on the earlier ones.
  @streets = streets
  @next_review = page_size + review_growth * (@text.size + @streets.ahead.size)
  counts
}

// Gives up the network, the streets, the turns and the text, and frees the rest.
pub fn Trips.into_parts(take self) -> (Network, Streets, List<Turn>, List<u32>) {
  Trips { network, streets, turns, text, .. } = take self
  (network, streets, turns.all, text)
}

fn Trips.page_count(self) -> Size { @text.size.ceil_div(page_size) }

fn Trips.count_turns(self) -> List<u32> {
  var counts = parallel.fold(
    @page_count(),
    4,
    List.filled(@turns.all.size, u32(0)),
    (edit sums, page) => {
      for number in @text.chunk_up_to(page, page_size) { sums[number] += 1 }
    },
    (edit sums, take more) => {
      for number, count in more { sums[number] += count }
    },
  )

  // The cars that go straight on from a place are those that have joined its street and not left.
  var joined = List.filled(@streets.ahead.size, 0)
  for number, turn in @turns.all {
    if not turn.is_start() { joined[turn.from] -= counts[number] }
    if not turn.is_end() { joined[turn.to] += counts[number] }
  }

  var cars = 0
  for segment in @streets.segments {
    cars += joined[segment]
    next = @streets.ahead[segment]
    if next != outside {
      counts[@turns.find(Turn { from: segment, to: next })] = u32(cars)
    }
  }

  counts
}

// A *break* is a step that goes straight on in the old streets and is a turn in the new ones.
// They're listed by their old place, so those that a car drove between two of its turns are
// adjacent.
type Rewrite {
  // How many breaks come before the segment that this turn leaves, and before the one that it
  // joins.
  breaks_before_from: u32,
  breaks_before_to: u32,
  is_kept: Bool,
}

fn Trips.rewritten(self, streets: Streets) -> List<u32> {
  var breaks = List<u32>(), breaks_before = List.filled(streets.ahead.size, u32(0))
  for segment in @streets.segments {
    breaks_before[segment] = u32(breaks.size)
    next = @streets.ahead[segment]
    if next != outside and next != streets.ahead[segment] {
      breaks.push(@turns.find(Turn { from: segment, to: next }))
    }
  }

  // No breaks come between one trip's end and the next one's start, as both say 0.
  rewrites = @turns.all.map(turn => Rewrite {
    breaks_before_from: if turn.is_start() { 0 } else { breaks_before[turn.from] },
    breaks_before_to: if turn.is_end() { 0 } else { breaks_before[turn.to] },
    is_kept: not streets.is_straight(turn),
  })

  sizes = parallel.filled_by(@page_count(), page => {
    var size = 0
    rewrite_page(@text, page, rewrites, breaks, _ => { size += 1 })
    size
  })

  var bounds: List<Int> = [0]
  for page, size in sizes { bounds.push(bounds[page] + size) }
  var text = List.filled(bounds[sizes.size], u32(0))
  parallel.parts(edit text, bounds, (page, edit part) => {
    var at = 0
    rewrite_page(@text, page, rewrites, breaks, number => {
      part[at] = number
      at += 1
    })
  })

  text
}

inline fn rewrite_page(text: [u32], page: Int, rewrites: [Rewrite], breaks: [u32], emit: fn(u32)) {
  var passed: u32 = if page == 0 {
    0
  } else {
    rewrites[text[page * page_size - 1]].breaks_before_to
  }

  for number in text.chunk_up_to(page, page_size) {
    rewrite = rewrites[number]
    for at in passed..rewrite.breaks_before_from { emit(breaks[at]) }
    if rewrite.is_kept { emit(number) }
    passed = rewrite.breaks_before_to
  }
}
