// Checks times and estimates on a million city trips, of which all or only some are timed.

import random
import ./support/timed_city { check_city, city_trips }

fn main() {
  for (width, spacing) in [(100, 1), (100, 1000), (13, 1), (13, 3)] {
    var rng = random.new(8)
    (roads, trips) = city_trips(width, spacing, edit rng)
    check_city(roads, trips, 100 * spacing, edit rng)
  }
}
