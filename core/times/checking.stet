// The rule for which times a trip may come with.

import ./storing { max_seconds }

// Why a trip's times can't be used. `at` is the position of the first time at fault.
pub type TimeError = wrong_count(segments: Int, times: Int) | out_of_range(at: Int)

TimeError is Shown {
  fn text(self) -> Text {
    match self {
      :wrong_count(segments, times) =>
        "the number of times is {times}, but the number of segments is {segments}"
      :out_of_range(at) => "the time at position {at} isn't from 0 to {max_seconds} seconds"
    }
  }
}

// The limit is written out, so that the claims don't follow a slip in `max_seconds`.
spec fn are_in_range(seconds: [Int]) -> Bool {
  every time in seconds { 0 <= time <= 86_400 }
}

pub spec fn are_valid_times(segment_count: Int, seconds: [Int]) -> Bool {
  seconds.size == segment_count and are_in_range(seconds)
}

// The times have that fault, and none that comes before it.
pub spec fn is_first_time_fault(segment_count: Int, seconds: [Int], fault: TimeError) -> Bool {
  match fault {
    :wrong_count(segments, times) =>
      segments == segment_count and times == seconds.size and times != segments
    :out_of_range(at) => {
      seconds.size == segment_count
        and 0 <= at < seconds.size
        and are_in_range(seconds[..at])
        and not (0 <= seconds[at] <= 86_400)
    }
  }
}

pub fn find_time_fault(segment_count: Size, seconds: [Int]) -> TimeError? {
  claim (result is none) == are_valid_times(segment_count, seconds)
  claim if result is some(fault) { is_first_time_fault(segment_count, seconds, fault) }
  claim never panics

  if seconds.size != segment_count { return :wrong_count(segment_count, seconds.size) }
  :out_of_range(try seconds.find_where(time => not (0 <= time <= max_seconds)))
}
