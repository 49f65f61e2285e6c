// The time at a percentile of some times.

// The percentile that was asked for isn't from 0 to 100.
pub data BadPercentile { percentile: Int }

BadPercentile is Shown {
  fn text(self) -> Text { "the percentile {@percentile} isn't from 0 to 100" }
}

pub fn check_percentile(percentile: Int) fails BadPercentile {
  claim succeeds == (0 <= percentile <= 100)

  if not (0 <= percentile <= 100) { fail BadPercentile { percentile } }
}

// At least that percentage of the times don't exceed the limit.
spec fn is_enough(times: [Int], percentile: Int, limit: Int) -> Bool {
  100 * times.count(time => time <= limit) >= percentile * times.size
}

// The answer is the shortest of the times that's enough, or none if there are no times.
pub spec fn is_percentile(times: [Int], percentile: Int, answer: Int?) -> Bool {
  time = answer else return times.size == 0
  times.has(time) and is_enough(times, percentile, time) and every other in times {
    if other < time { not is_enough(times, percentile, other) }
  }
}

pub fn time_at(times: [Int], percentile: Int) -> Int? {
  require 0 <= percentile <= 100, times.is_sorted()
  claim is_percentile(times, percentile, result)

  if times.is_empty() { return none }
  at = max((percentile * times.size).ceil_div(100), 1) - 1
  prove every other in times {
    if other < times[at] { times[at..].count(time => time <= other) == 0 }
  }

  times[at]
}
