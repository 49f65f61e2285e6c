// Which trips came with times, and the rule for which times are accepted.

import ./seconds { Seconds, max_seconds }

// Why a trip's times can't be used. `at` is the position of the first time at fault.
pub type TimeError = wrong_count(segments: Int, times: Int) | out_of_range(at: Int)

TimeError is Shown {
  fn text(self) -> Text {
    match self {
      :wrong_count(segments, times) =>
        "the number of times is {times}, but the number of segments is {segments}"
      :out_of_range(at) => "the time at position {at} isn't from 0 to {max_seconds} seconds"
    }
  }
}

pub fn find_time_fault(segment_count: Size, seconds: [Int]) -> TimeError? {
  if seconds.size != segment_count { return :wrong_count(segment_count, seconds.size) }
  :out_of_range(try seconds.find_where(time => not (0 <= time <= max_seconds)))
}

// How many trips of either kind were added before a timed one, and where its seconds start.
pub data TimedTrip { number: u32, first: u32 }

pub type TimedTrips { pub readonly all: List<TimedTrip>, pub readonly seconds: Seconds }

pub fn TimedTrips.new() -> TimedTrips { TimedTrips { all: [], seconds: Seconds() } }

pub fn TimedTrips.add(edit self, number: u32, times: [Int]) {
  @all.push(TimedTrip { number, first: u32(@seconds.size()) })
  for time in times { @seconds.push(time) }
}

pub fn TimedTrips.into_seconds(take self) -> Seconds { take @seconds }
