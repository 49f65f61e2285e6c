// Turns the trips into records, a district at a time on all cores.

import parallel
import ./layout { Layout }
import ./records { Records }
import ./transform
import ./trips { Trips }

// Large enough to be worth a thread's time, and small enough to stay in its cache.
const district_stretches = 1 << 14

// `counts` is what the trips' last review returned.
pub fn build(trips: Trips, counts: [u32]) -> Records {
  layout = Layout(trips.streets, trips.turns.all, counts)
  exits = transform.sort_stretches(layout, trips.text)
  written = parallel.map(layout.districts(district_stretches), district => {
    records.write(layout, district, exits[district.stretches.0..district.stretches.1])
  })

  Records(layout.streets.segments.size, written)
}
