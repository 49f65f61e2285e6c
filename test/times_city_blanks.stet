// Checks times and estimates on a million timed city trips, with one time in thirty blank.

import random
import ./support/timed_city { check_city, city_trips }
import ./support/trips { add_stops }

fn main() {
  for width in [100, 13] {
    var rng = random.new(10)
    var (roads, trips) = city_trips(width, 1, edit rng)
    add_stops(edit trips, edit rng)
    check_city(roads, trips, 500, edit rng)
  }
}
