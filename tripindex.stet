// A compressed index of car trips, which counts those that followed an exact run of streets.
//
// Add trips to a Builder, and finish it to get an Index. A *passage* is one time that a trip drove
// every segment of a route consecutively, so a trip that drives the route twice makes two.

pub module

part core/estimating

import ./core/building
import ./core/division { covers, is_enough_or_flagged }
import ./core/following { find_turns }
import ./core/network { check_route, connect_alike, is_drivable, is_first_fault, outside }
import ./core/percentiles { check_percentile, is_percentile }
import ./core/records { Records, Visits }
import ./core/routes { Network }
import ./core/suffixes
import ./core/times/checking { are_valid_times, find_time_fault, is_first_time_fault }
import ./core/times/collecting { TimedTrips }
import ./core/times/lists { Times }
import ./core/trips { Trips }

// One direction of a street, as in `Road { from: 4, to: 7 }`, where 4 and 7 are junctions.
pub type Road = network.Road

// A road's position in the list of roads, as a u32. Trips and routes are lists of these.
pub type Segment = network.Segment

// Why a trip or a route can't be driven: `empty`, `unknown_segment(at)` or `disconnected(at)`.
pub type RouteError = network.RouteError

// Why a trip's times can't be used: `wrong_count(segments, times)` or `out_of_range(at)`.
pub type TimeError = checking.TimeError

// The `percentile` that was asked for isn't from 0 to 100.
pub type BadPercentile = percentiles.BadPercentile

// The most that the roads, the trips and all of the trips' segments can add up to, since the index
// numbers them in 32 bits.
pub const capacity = suffixes.max_text_size

// Adding the trip would take the index over its `capacity`.
pub data Full {}

Full is Shown {
  fn text(self) -> Text {
    "an index holds at most {capacity} roads, trips and trip segments"
  }
}

// Collects the trips for an index.
pub type Builder { trips: Trips, trip_count: u32, timed: TimedTrips, room: Int }
  // Each trip takes one place more than its segments do, and the log begins with one more.
  claim 0 <= @room <= capacity - @trips.network.links.size - (@trips.driven.size - 1)
  claim @trips.network.links.size + @trips.turn_count() <= capacity

// Panics if there are more roads than the `capacity`, since a Segment couldn't name them all.
pub fn Builder.new(take roads: List<Road>) -> Builder {
  require roads.size <= capacity
  claim connect_alike(old roads, result.trips.network.links)
    and result.room == capacity - (old roads).size
  claim result.trips.driven == [outside]

  room = capacity - roads.size
  Builder { trips: Trips(roads), trip_count: 0, timed: TimedTrips(), room }
}

// Adds a trip. One that's refused changes nothing, so the caller can go on to the next.
pub fn Builder.add(edit self, trip: [Segment]) fails RouteError | Full {
  spec links = (old @trips).network.links
  claim succeeds == (is_drivable(links, trip) and trip.size < old @room)
  claim if fails RouteError(fault) { is_first_fault(links, trip, fault) }
  claim if fails Full {} { is_drivable(links, trip) }
  claim if fails { identical(self, old self) }
  claim if succeeds {
    @trips.driven == (old @trips).driven + trip + [outside]
      and @room == old @room - trip.size - 1
      and @trips.network.links == links
  }

  claim if succeeds {
    @trip_count == old @trip_count + 1 and identical(@timed, old @timed)
  }

  if trip.size >= @room {
    check_route(@trips.network.links, trip)
    fail Full {}
  }

  @trips.add(trip)
  @trip_count += 1
  @room -= trip.size + 1
}

// Adds a trip with the whole seconds that it spent on each segment, from 0 to 86,400. It's refused
// first for its segments, then for its times and then for lack of room, and that changes nothing.
pub fn Builder.add_timed(edit self, trip: [Segment], seconds: [Int])
    fails RouteError | TimeError | Full {
  spec links = (old @trips).network.links
  spec is_valid = is_drivable(links, trip) and are_valid_times(trip.size, seconds)
  claim succeeds == (is_valid and trip.size < old @room)
  claim if fails RouteError(fault) { is_first_fault(links, trip, fault) }
  claim if fails TimeError(fault) {
    is_drivable(links, trip) and is_first_time_fault(trip.size, seconds, fault)
  }

  claim if fails Full {} { is_valid }
  claim if fails { identical(self, old self) }
  claim if succeeds {
    @trips.driven == (old @trips).driven + trip + [outside]
      and @room == old @room - trip.size - 1
      and @trips.network.links == links
      and @timed.seconds.all == (old @timed).seconds.all + seconds.map(time => some(time))
  }

  @check_times(trip, seconds)
  @add_with_times(trip, at => seconds[at])
}

// Adds a trip as `add_timed` does, but any of its times may be none, which leaves it blank. The
// trip's passages that include a blank segment have no time, and its others are timed as usual.
pub fn Builder.add_partly_timed(edit self, trip: [Segment], seconds: [Int?])
    fails RouteError | TimeError | Full {
  // A blank keeps its place in the list, and like a 0, is never at fault.
  spec filled = seconds.map(time => time else 0)
  spec links = (old @trips).network.links
  spec is_valid = is_drivable(links, trip) and are_valid_times(trip.size, filled)
  claim succeeds == (is_valid and trip.size < old @room)
  claim if fails RouteError(fault) { is_first_fault(links, trip, fault) }
  claim if fails TimeError(fault) {
    is_drivable(links, trip) and is_first_time_fault(trip.size, filled, fault)
  }

  claim if fails Full {} { is_valid }
  claim if fails { identical(self, old self) }
  claim if succeeds {
    @trips.driven == (old @trips).driven + trip + [outside]
      and @room == old @room - trip.size - 1
      and @trips.network.links == links
  }

  // Every time is kept, and so is every blank, so no other time is lost to one.
  spec earlier = old @timed
  claim if succeeds {
    if seconds.all(time => time is none) {
      identical(@timed, earlier)
    } else {
      @timed.seconds.all == earlier.seconds.all + seconds
    }
  }

  @check_times(trip, seconds.map(time => time else 0))

  // A trip with only blanks needs no memory for times.
  if seconds.all(time => time is none) { return @add(trip) }
  @add_with_times(trip, at => seconds[at])
}

// Adds a trip whose times have been checked. `time_at` gives its time at each position.
inline fn Builder.add_with_times(edit self, trip: [Segment], time_at: pure fn(Int) -> Int?)
    fails RouteError | Full {
  // `finish` matches seconds to their trip by its number, which is the count before it was added.
  // They can't be stored first, since the trip may yet be refused.
  number = @trip_count
  @add(trip)
  @timed.add(number, trip.size, time_at)
}

// If the times have a fault, any fault in the segments is reported in its place.
fn Builder.check_times(self, trip: [Segment], seconds: [Int]) fails RouteError | TimeError {
  fault = find_time_fault(trip.size, seconds) else return
  check_route(@trips.network.links, trip)
  fail fault
}

pub fn Builder.finish(take self) -> Index {
  claim result.network.links == @trips.network.links

  (network, records, times) = building.build(take @trips, take @timed)
  Index { network, records, times }
}

// The trips, in compressed form. An index never changes.
pub type Index { network: Network, records: Records, times: Times? }

// The memory that the index's data takes, including its times and its copy of the roads.
pub fn Index.size_in_bytes(self) -> Int {
  @network.size_in_bytes() + @records.size_in_bytes() + (@times?.size_in_bytes() else 0)
}

// The count that `follow` gives for a route.
pub spec fn Index.count_of(self, route: [Segment]) -> Int {
  if route.size == 0 {
    0
  } else {
    following.count_between(@network.ahead, @records, route, 0, route.size)
  }
}

// Finds the passages along a route. A route that can be driven but never was has none.
pub simd fn Index.follow(self, route: [Segment]) -> Passages fails RouteError {
  from self
  claim succeeds == is_drivable(@network.links, route)
  claim if fails fault { is_first_fault(@network.links, route, fault) }
  claim if succeeds { result.count() == @count_of(route) }

  turns = find_turns(@network, @records, route)
  Passages {
    index: self,
    visits: following.follow(proof_only(@network.ahead), @records, route, turns),
    route_size: route.size,
  }
}

// A part of a route, `route[start..end]`, with the `count` of its passages. If `is_thin`, it's a
// single segment that has too few.
pub type Piece = division.Piece

// The piece has the count that `follow` gives for it. Unless it's thin or the last, `follow` gives
// too few for it with the route's next segment.
pub spec fn Index.is_longest(self, route: [Segment], piece: Piece, min_passages: Int) -> Bool {
  piece.start < piece.end <= route.size
    and piece.count == @count_of(route[piece.start..piece.end])
    and (piece.is_thin
      or piece.end == route.size
      or @count_of(route[piece.start..piece.end + 1]) < min_passages)
}

// Divides a route into the fewest pieces that each have at least `min_passages`. A segment that has
// fewer even by itself becomes a thin piece. Among equal divisions, earlier pieces are the longest.
pub simd fn Index.divide(self, route: [Segment], min_passages: Int) -> List<Piece>
    fails RouteError {
  claim succeeds == is_drivable(@network.links, route)
  claim if fails fault { is_first_fault(@network.links, route, fault) }
  claim if succeeds { covers(result, route.size) }
  claim if succeeds {
    every piece in result {
      is_enough_or_flagged(piece, min_passages) and @is_longest(route, piece, min_passages)
    }
  }

  turns = find_turns(@network, @records, route)
  pieces = division.divide(proof_only(@network.ahead), @records, route, turns, min_passages)
  prove every piece in pieces { @is_longest(route, piece, min_passages) } by {
    following.count_of_part(@network.ahead, @records, route, piece.start, piece.end)
  }

  pieces
}

// The passages along one route. It borrows the index, and takes no other memory.
pub type Passages { index: read Index, visits: Visits, route_size: Size }

pub fn Passages.count(self) -> Size { @visits.count }

// How many of the passages are timed, which means that their trip has a time for each of the
// route's segments. In an index with blanks, this reads each passage.
pub fn Passages.timed_count(self) -> Size {
  claim result == @full_timed_count()

  @timed_count_until(Int.max_value())
}

// The count that `timed_count` gives, for claims.
pub spec fn Passages.full_timed_count(self) -> Int {
  all = @index.times else return 0
  all.full_count(@index.records, @visits, @route_size)
}

// Unlike `timed_count`, this may stop short once it has reached `enough`.
fn Passages.timed_count_until(self, enough: Int) -> Size {
  claim min(enough, @full_timed_count()) <= result <= @full_timed_count()

  all = @index.times else return 0
  all.count_until(@index.records, @visits, @route_size, enough)
}

// The seconds that each timed passage took, from the start of the route's first segment to the end
// of its last, with the shortest first.
pub fn Passages.times(self) -> List<Int> {
  claim result.is_sorted()

  all = @index.times else return []
  all.list(@index.records, @visits, @route_size).sorted()
}

// The shortest of the times that at least `percentile` percent of them don't exceed, or none if no
// passage is timed. So 0 gives the shortest, and 50 the lower of two middle times.
pub fn Passages.time_at(self, percentile: Int) -> Int? fails BadPercentile {
  claim succeeds == (0 <= percentile <= 100)
  claim if succeeds { is_percentile(@times(), percentile, result) }

  check_percentile(percentile)
  percentiles.time_at(@times(), percentile)
}

// Where a route's passages went next.
pub data NextTurns {
  // The turns that were taken, with the most common first, and equal ones in order of segment.
  turns: List<Turn>,
  // How many trips ended at the route's last segment.
  ended: Size,
}

pub data Turn { segment: Segment, count: Size }

pub simd fn Passages.next_turns(self) -> NextTurns {
  claim result.turns.sum(turn => turn.count) + result.ended == @count()
  claim every turn in result.turns { turn.count > 0 }
  claim every at in 1..result.turns.size {
    (earlier, later) = (result.turns[at - 1], result.turns[at])
    earlier.count > later.count
      or (earlier.count == later.count and earlier.segment <= later.segment)
  }

  var turns = List<Turn>(), ended: Size = 0, straight_on = @visits.count
  @index.records.each_turn(@visits, (segment, count) => {
    invariant turns.sum(turn => turn.count) + ended + straight_on == @count()

    straight_on -= count
    if segment == outside { ended += count } else { turns.push(Turn { segment, count }) }
  })

  if straight_on > 0 {
    turns.push(Turn { segment: @index.network.ahead[@visits.segment], count: straight_on })
  }

  if turns.size > 1 {
    turns.sort_with((a, b) => (b.count, a.segment) < (a.count, b.segment))
  }

  NextTurns { turns, ended }
}

// A journey's time, piece by piece.
pub data Estimate {
  pieces: List<TimedPiece>,
  // The sum of the pieces' times, or none if one of them has no time. With several pieces, that
  // only approximates the percentile of the whole journey.
  total: Int?,
}

// Like a Piece, but its `count` is of timed passages. It has no `time` if that's 0.
pub data TimedPiece { start: Size, end: Size, count: Size, is_thin: Bool, time: Int? }

// The pieces without their times.
pub spec fn Estimate.division(self) -> List<Piece> {
  @pieces.map(piece => Piece {
    start: piece.start,
    end: piece.end,
    count: piece.count,
    is_thin: piece.is_thin,
  })
}

// The `timed_count` of the passages that `follow` gives for a route, for claims.
pub spec fn Index.timed_count_of(self, route: [Segment]) -> Int {
  if @follow(route) returns passages { return passages.full_timed_count() }
  0
}

// As `is_longest`, but counting only timed passages.
pub spec fn Index.is_longest_timed(
  self,
  route: [Segment],
  piece: Piece,
  min_passages: Int,
) -> Bool {
  piece.start < piece.end <= route.size
    and piece.count == @timed_count_of(route[piece.start..piece.end])
    and (piece.is_thin
      or piece.end == route.size
      or @timed_count_of(route[piece.start..piece.end + 1]) < min_passages)
}

// Divides a route as `divide` does, but counting only timed passages, and gives each piece its time
// at a percentile. A faulty route is reported before a bad percentile.
pub fn Index.estimate(self, route: [Segment], min_passages: Int, percentile: Int) -> Estimate
    fails RouteError | BadPercentile {
  claim succeeds == (is_drivable(@network.links, route) and 0 <= percentile <= 100)
  claim if fails RouteError(fault) { is_first_fault(@network.links, route, fault) }
  claim if fails BadPercentile { .. } { is_drivable(@network.links, route) }
  claim if succeeds {
    covers(result.division(), route.size) and every piece in result.division() {
      is_enough_or_flagged(piece, min_passages) and @is_longest_timed(route, piece, min_passages)
    }
  }

  claim if succeeds {
    every piece in result.pieces {
      piece.time == @follow(route[piece.start..piece.end]).time_at(percentile)
    }
  }

  claim if succeeds { is_total(result.pieces, result.total) }

  check_route(@network.links, route)
  check_percentile(percentile)

  parts = @divide_timed(route, min_passages)
  pieces = parts.map((Piece { start, end, count, is_thin }) => {
    time = @follow_part(route[start..end]).time_at(percentile)
    TimedPiece { start, end, count, is_thin, time }
  })

  Estimate { pieces, total: total_time(pieces) }
}

// There's a total just when every piece has a time, and then it's their sum.
pub spec fn is_total(pieces: [TimedPiece], total: Int?) -> Bool {
  sum = total else return any piece in pieces { piece.time is none }
  (every piece in pieces { piece.time is not none })
    and sum == pieces.sum(piece => piece.time else 0)
}
