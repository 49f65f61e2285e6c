// Turns the trips into records, a district at a time on all cores.

import parallel
import ./layout { District, Layout }
import ./records { Records, Written }
import ./routes { Network }
import ./sorting { Sorter, Unsuited }
import ./times/collecting { TimedTrips }
import ./times/lists { Times, timed_text }
import ./transform
import ./trips { Trips }

// A district is large enough to be worth a thread's time, and if it can be, small enough to stay in
// its cache. Each page of the text has a part for every district, so there can't be very many.
const min_district_stretches = 1 << 14
const max_districts = 1024

// Also returns the network and any times, which are all that an index keeps of the trips.
pub fn build(take added: Trips, take timed: TimedTrips) -> (Network, Records, Times?) {
  var trips = take added
  counts = trips.review()
  (network, streets, turns, taken) = trips.into_parts()
  layout = Layout(streets, turns, counts)
  timed_turns = timed_text(layout, taken, timed)
  written = Records(layout.streets.segments.size, write_districts(layout, taken))
  if timed.all.is_empty() { return (network, written, none) }
  found = Times(layout, written, timed_turns, timed)
  (network, written, found)
}

fn write_districts(layout: Layout, take taken: List<u32>) -> List<Written> {
  districts = layout.districts(max(min_district_stretches, layout.stretch_count() / max_districts))
  var text = take taken
  write_quickly(layout, districts, edit text) catch Unsuited {} {
    exits = transform.sort_stretches(layout, text)
    parallel.map(districts, district => {
      records.write(layout, district, exits[district.stretches.0..district.stretches.1])
    })
  }
}

// If this fails, the text is as it was.
fn write_quickly(layout: Layout, districts: [District], edit text: List<u32>) -> List<Written>
    fails Unsuited {
  sorter = Sorter(layout, districts, edit text)
  parallel.filled_by(districts.size, home => {
    records.write(layout, districts[home], sorter.sort(layout, home, districts[home]))
  }) catch e {
    text = sorter.into_turns(layout)
    fail e
  }
}
