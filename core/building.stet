// Turns the trips into records, a district at a time on all cores.

import parallel
import ./layout { District, Layout }
import ./records { Records, Written }
import ./sorting { Sorter, TooAlike }
import ./transform
import ./trips { Trips }

// A district is large enough to be worth a thread's time, and if it can be, small enough to stay in
// its cache. Each page of the text has a part for every district, so there can't be very many.
const min_district_stretches = 1 << 14
const max_districts = 1024

// `counts` is what the trips' last review returned.
pub fn build(take trips: Trips, counts: [u32]) -> Records {
  layout = Layout(trips.streets, trips.turns.all, counts)
  districts = layout.districts(max(min_district_stretches, layout.stretch_count() / max_districts))
  written = write_quickly(layout, districts, trips.text) catch TooAlike {} {
    exits = transform.sort_stretches(layout, trips.text)
    parallel.map(districts, district => {
      records.write(layout, district, exits[district.stretches.0..district.stretches.1])
    })
  }

  Records(layout.streets.segments.size, written)
}

fn write_quickly(layout: Layout, districts: [District], text: [u32]) -> List<Written>
    fails TooAlike {
  sorter = Sorter(layout, districts, text)
  parallel.filled_by(districts.size, home => {
    records.write(layout, districts[home], sorter.sort(layout, home, districts[home]))
  })
}
