// The time at a percentile of some times.

// The percentile that was asked for isn't from 0 to 100.
pub data BadPercentile { percentile: Int }

BadPercentile is Shown {
  fn text(self) -> Text { "the percentile {@percentile} isn't from 0 to 100" }
}

pub fn check_percentile(percentile: Int) fails BadPercentile {
  if not (0 <= percentile <= 100) { fail BadPercentile { percentile } }
}

// Returns the shortest of the times that at least that percentage of them don't exceed.
pub fn time_at(times: [Int], percentile: Int) -> Int? {
  require 0 <= percentile <= 100, times.is_sorted()

  if times.is_empty() { return none }
  times[max((percentile * times.size).ceil_div(100), 1) - 1]
}
