// Collects the times that a builder is given, and notes which trips they came with.

import ./storing { Seconds }

// How many trips of either kind were added before a timed one, and where its seconds start.
pub data TimedTrip { number: u32, first: u32 }

pub type TimedTrips { pub readonly all: List<TimedTrip>, pub readonly seconds: Seconds }

pub fn TimedTrips.new() -> TimedTrips { TimedTrips { all: [], seconds: Seconds() } }

// `time_at` gives the trip's time at each of `size` positions.
pub inline fn TimedTrips.add(edit self, number: u32, size: Size, time_at: pure fn(Int) -> Int?) {
  claim @all == old @all + [TimedTrip { number, first: u32((old @seconds).size()) }]
  claim @seconds.all == (old @seconds).all + range_list(0, size).map(at => time_at(at))

  @all.push(TimedTrip { number, first: u32(@seconds.size()) })
  for at in 0..size { @seconds.push(time_at(at)) }
}
