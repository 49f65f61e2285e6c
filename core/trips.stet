// Keeps trips as the turns that they took, leaving out each step straight along a street.

part proofs/trips

import parallel
import ./network {
  Road, RouteError, Segment, connect_alike, links_of, is_drivable, is_first_fault, outside,
}
import ./routes { Network, is_straight, turns_before }
import ./streets { Streets }
import ./turns { Turn, Turns, may_name, names, unseen }

// How many turns of the text one thread takes at a time.
pub const page_size = 1 << 16

const max_pending = 8 * page_size

// The streets are chosen again each time that the text grows by this factor.
const review_growth = 8

pub type Trips {
  pub readonly network: Network,
  pub readonly turns: Turns,
  pub readonly streets: Streets,
  // The numbers of each trip's turns, from its start to its end, with the trips laid end to end.
  pub readonly text: List<u32> = [],
  // The latest trips' turns, which join the text in batches so that all cores can number
  // them.
  pending: List<Turn> = [],
  next_review: Int,
  // The segments of every trip that was accepted, with `outside` before and after each trip.
  pub readonly driven: ProofOnly<List<Segment>> = proof_only([outside]),
}
  claim @network.ahead == @streets.ahead
  claim is_log(@streets.ahead.size, @driven) and @driven[@driven.size - 1] == outside
  claim every number in @text { number < @turns.all.size }
  claim named(@turns.all, @text) + @pending == turns_of(@streets.ahead, @driven)

spec fn is_log(segment_count: Int, driven: [Segment]) -> Bool {
  driven.size > 0
    and driven[0] == outside
    and every segment in driven { segment == outside or segment < segment_count }
}

spec fn is_stored(ahead: [Segment], step: Turn) -> Bool {
  step.from == outside or step.to == outside or not is_straight(ahead, step.from, step.to)
}

// Every step of some trips, except those that go straight on.
spec fn turns_of(ahead: [Segment], driven: [Segment]) -> List<Turn> {
  decreases driven.size
  claim result.size <= max(driven.size - 1, 0)

  if driven.size < 2 { return [] }
  earlier = turns_of(ahead, driven[..driven.size - 1])
  step = Turn { from: driven[driven.size - 2], to: driven[driven.size - 1] }
  if is_stored(ahead, step) { earlier + [step] } else { earlier }
}

// Drives the turns in order, and straight on from each one to the next.
spec fn read_back(streets: Streets, turns: [Turn]) -> List<Segment> {
  decreases turns.size
  claim result.size > 0

  turn = turns.last() else return [outside]
  drive_on(streets, read_back(streets, turns[..turns.size - 1]), turn.from) + [turn.to]
}

// Adds the segments along a street from the last one that was driven, as far as `to`.
spec fn drive_on(streets: Streets, driven: [Segment], to: Segment) -> List<Segment> {
  last = driven.last() else return driven
  start = streets.places.get(last) else return driven
  end = streets.places.get(to) else return driven
  if start <= end < streets.segments.size {
    driven + streets.segments[start + 1..end + 1]
  } else {
    driven
  }
}

// Nothing is lost by leaving out the steps that go straight on.
pub proof fn Trips.reads_back(self) {
  claim read_back(@streets, named(@turns.all, @text) + @pending) == @driven

  log_reads_back(@streets, @driven)
}

// How many turns are stored, which the rest of the build numbers in 32 bits.
pub spec fn Trips.turn_count(self) -> Int { @text.size + @pending.size }

pub fn Trips.new(roads: [Road]) -> Trips {
  claim connect_alike(roads, result.network.links) and result.driven == [outside]

  turns = Turns(roads.size)
  streets = Streets(roads.size, [], [])
  next_review = page_size + review_growth * roads.size
  Trips { network: Network(links_of(roads), streets.ahead), turns, streets, next_review }
}

// Adds a trip, or refuses it and changes nothing.
pub simd fn Trips.add(edit self, trip: [Segment]) fails RouteError {
  spec links = (old @network).links
  claim succeeds == is_drivable(links, trip) and @network.links == links
  claim if fails fault {
    is_first_fault(links, trip, fault) and identical(self, old self)
  }

  claim if succeeds { @driven == old @driven + trip + [outside] }

  if trip.is_empty() { fail :empty }

  @pending.push(Turn { from: outside, to: trip[0] })
  @network.push_turns(trip, edit @pending, (_, from, to) => Turn { from, to }) catch e {
    _ = @pending.pop()
    fail e
  }

  @pending.push(Turn { from: trip[trip.size - 1], to: outside })
  proof turns_of_next_trip(@streets.ahead, @driven, trip, trip.size)
  @driven = proof_only(@driven + trip + [outside])
  if @pending.size >= min(@next_review, max_pending) {
    @number_pending()
    if @text.size >= @next_review { _ = @review() }
  }
}

fn Trips.number_pending(edit self) {
  claim @pending.size == 0 and @driven == old @driven and identical(@network, old @network)

  first = @text.size
  @text.grow_by(@pending.size, 0)
  edit numbers = @text[first..]
  numbers.parallel_chunks(4096, (start, edit chunk) => {
    for at in 0..chunk.size { chunk[at] = @turns.find(@pending[start + at]) }
  })

  for at in 0..numbers.size {
    invariant every k in 0..at { names(@turns.all, numbers[k], @pending[k]) }
    invariant every k in at..numbers.size { may_name(@turns.all, numbers[k], @pending[k]) }

    if numbers[at] == unseen { numbers[at] = @turns.number(@pending[at]) }
  }

  @pending.clear()
}

// Chooses the streets that suit all of the trips so far, and rewrites the text for them. Returns
// how often each turn was taken, including those that go straight on.
pub fn Trips.review(edit self) -> List<u32> {
  claim @pending.size == 0 and @driven == old @driven and @network.links == (old @network).links

  @number_pending()
  counts = @count_turns()
  streets = Streets(@streets.ahead.size, @turns.all, counts)
  if streets.ahead != @streets.ahead {
    @text = @rewritten(streets)
    @network = Network(@network.links, streets.ahead)
  }

  // The same streets may be laid in another order, which mustn't depend on the earlier ones.
  @streets = streets
  @next_review = page_size + review_growth * (@text.size + @streets.ahead.size)
  counts
}

// Gives up the network, the streets, the turns and the text, and frees the rest.
pub fn Trips.into_parts(take self) -> (Network, Streets, List<Turn>, List<u32>) {
  Trips { network, streets, turns, text, .. } = take self
  (network, streets, turns.all, text)
}

fn Trips.page_count(self) -> Size { @text.size.ceil_div(page_size) }

fn Trips.count_turns(self) -> List<u32> {
  var counts = parallel.fold(
    @page_count(),
    4,
    List.filled(@turns.all.size, u32(0)),
    (edit sums, page) => {
      for number in @text.chunk_up_to(page, page_size) { sums[number] += 1 }
    },
    (edit sums, take more) => {
      for number, count in more { sums[number] += count }
    },
  )

  // The cars that go straight on from a place are those that have joined its street and not left.
  var joined = List.filled(@streets.ahead.size, 0)
  for number, turn in @turns.all {
    if not turn.is_start() { joined[turn.from] -= counts[number] }
    if not turn.is_end() { joined[turn.to] += counts[number] }
  }

  var cars = 0
  for segment in @streets.segments {
    cars += joined[segment]
    next = @streets.ahead[segment]
    if next != outside {
      counts[@turns.find(Turn { from: segment, to: next })] = u32(cars)
    }
  }

  counts
}

// A *break* is a step that goes straight on in the old streets and is a turn in the new ones.
// They're listed by their old place, so those that a car drove between two of its turns are
// adjacent.
type Rewrite {
  // How many breaks come before the segment that this turn leaves, and before the one that it
  // joins.
  breaks_before_from: u32,
  breaks_before_to: u32,
  is_kept: Bool,
}

fn Trips.rewritten(self, streets: Streets) -> List<u32> {
  proved require @pending.size == 0 and streets.ahead.size == @streets.ahead.size
  claim every number in result { number < @turns.all.size }
  claim named(@turns.all, result) == turns_of(streets.ahead, @driven)

  (breaks, breaks_before) = @breaks(streets)

  // No breaks come between one trip's end and the next one's start, as both say 0.
  rewrites = @turns.all.map(turn => Rewrite {
    breaks_before_from: if turn.is_start() { 0 } else { breaks_before[turn.from] },
    breaks_before_to: if turn.is_end() { 0 } else { breaks_before[turn.to] },
    is_kept: not streets.is_straight(turn),
  })

  proof rewriting_keeps_trips(
    @turns.all, @streets.ahead, streets.ahead, breaks, breaks_before, rewrites, @text, @driven,
  )
  rewrite_text(@text, rewrites, breaks)
}

// Returns the number of each break, and for each segment, how many breaks come before it.
fn Trips.breaks(self, streets: Streets) -> (List<u32>, List<u32>) {
  proved require streets.ahead.size == @streets.ahead.size
  claim lists_breaks(@turns.all, @streets.ahead, streets.ahead, result.0, result.1)

  var breaks = List<u32>(), breaks_before = List.filled(streets.ahead.size, u32(0))
  for place, segment in @streets.segments {
    invariant every done in 0..streets.ahead.size {
      if @streets.places[done] < place {
        next = @streets.ahead[done]
        after = breaks_before[done] + Int(next != outside and next != streets.ahead[done])
        breaks_before[done] <= breaks.size
          and is_listed(@turns.all, @streets.ahead, streets.ahead, breaks, breaks_before, done)
          and (next == outside
            or after
              == if @streets.places[next] < place { breaks_before[next] } else { breaks.size })
      }
    }

    breaks_before[segment] = u32(breaks.size)
    next = @streets.ahead[segment]
    if next != outside and next != streets.ahead[segment] {
      number = @turns.find(Turn { from: segment, to: next })
      if number == unseen { panic("streets are made of turns that were taken") }
      breaks.push(number)
    }
  }

  (breaks, breaks_before)
}

fn rewrite_text(text: [u32], rewrites: [Rewrite], breaks: [u32]) -> List<u32> {
  claim result == replaced(text, rewrites, breaks, 0, text.size)

  sizes =
    parallel.filled_by(text.size.ceil_div(page_size), page => rewritten_size(text, page, rewrites))
  var bounds: List<Int> = [0]
  for page, size in sizes { bounds.push(bounds[page] + size) }
  var new_text = List.filled(bounds[sizes.size], u32(0))
  parallel.parts(edit new_text, bounds, (page, edit part) => {
    invariant new_text[..bounds[page]]
      == replaced(text, rewrites, breaks, 0, min(page * page_size, text.size))

    rewrite_page(text, page, rewrites, breaks, edit part)
    proof replaced_join(
      text,
      rewrites,
      breaks,
      page * page_size,
      min((page + 1) * page_size, text.size),
    )
  })

  new_text
}

// How many breaks the car had passed when it took the last turn before a page.
inline fn passed_before(text: [u32], page: Size, rewrites: [Rewrite]) -> u32 {
  if page == 0 { 0 } else { rewrites[text[page * page_size - 1]].breaks_before_to }
}

inline fn rewritten_size(text: [u32], page: Size, rewrites: [Rewrite]) -> Size {
  var passed = passed_before(text, page, rewrites), size: Size = 0
  for number in text.chunk_up_to(page, page_size) {
    rewrite = rewrites[number]
    size += rewrite.breaks_before_from - passed + Int(rewrite.is_kept)
    passed = rewrite.breaks_before_to
  }

  size
}

inline fn rewrite_page(
  text: [u32],
  page: Size,
  rewrites: [Rewrite],
  breaks: [u32],
  edit out: [u32],
) {
  spec start = page * page_size
  proved require start <= text.size
  claim out == replaced(text, rewrites, breaks, start, min(start + page_size, text.size))

  var passed = passed_before(text, page, rewrites), size: Size = 0
  for offset, number in text.chunk_up_to(page, page_size) {
    invariant passed == rewrite_at(text, rewrites, start + offset - 1).breaks_before_to
    invariant size <= out.size
      and out[..size] == replaced(text, rewrites, breaks, start, start + offset)

    rewrite = rewrites[number]
    spec before = out[..size]
    for at in passed..rewrite.breaks_before_from {
      invariant out[..size] == before + if at == passed { [] } else { breaks[passed..at] }

      out[size] = breaks[at]
      size += 1
    }

    if rewrite.is_kept {
      out[size] = number
      size += 1
    }

    passed = rewrite.breaks_before_to
  }

  if size != out.size { panic("a page was measured wrongly") }
}
