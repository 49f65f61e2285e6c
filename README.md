# tripindex

A compressed index of car trips, as a Stet package. Give it trips as lists of road segments, and it says how many drove an exact route, where they went next, and how to divide a route into well-traveled pieces.

Add it to a program with `stet add PATH_TO_THIS_FOLDER dispatch/tripindex`.

```stet
import dispatch/tripindex { Builder, Road }

fn main() {
  // A road is one direction of a street, between two junctions. Its position here is its segment.
  var builder = Builder([
    Road { from: 10, to: 11 },  // 0
    Road { from: 11, to: 12 },  // 1
    Road { from: 12, to: 13 },  // 2
    Road { from: 12, to: 14 },  // 3
  ])

  builder.add([0, 1, 2])
  builder.add([0, 1])
  builder.add([1, 2])
  builder.add([1, 3])
  builder.add([0, 2]) catch e { Console.print("refused: {e}") }
  index = builder.finish()

  passages = index.follow([0, 1])
  next = passages.next_turns()
  Console.print("{passages.count()} passages, of which {next.ended} ended there")
  for turn in next.turns { Console.print("{turn.count} went on to segment {turn.segment}") }

  for piece in index.divide([0, 1, 3], 2) {
    Console.print("{piece.start}..{piece.end}: count {piece.count}, thin: {piece.is_thin}")
  }
}
```
```text
refused: the segment at position 1 doesn't start where the one before it ends
2 passages, of which 1 ended there
1 went on to segment 2
0..2: count 2, thin: false
2..3: count 1, thin: true
```

The demo simulates 20,000 trips in a small city, and draws a route's pieces on a map:

    stet build demo/main.stet -o tmp/demo && tmp/demo

## The calls
A *passage* is one time that a trip drove every segment of a route consecutively. A trip that drives the route twice makes two.

| Call | What it does |
|-|-|
| `Builder(roads)` | Starts an index of a road network. |
| `builder.add(trip)` | Adds a trip, or refuses it and changes nothing. |
| `builder.finish()` | Compresses the trips into an `Index`, which lives in memory and never changes. |
| `index.follow(route)` | Finds the route's passages. |
| `passages.count()` | Says how many there are. |
| `passages.next_turns()` | Gives the `turns` that they took next, most common first and then by segment, and how many `ended`. |
| `index.divide(route, min_passages)` | Gives the fewest pieces that each have at least that many passages. A segment with too few is a piece of its own, marked `is_thin`. |
| `index.size_in_bytes()` | Gives the memory that the index's data takes. |

A trip or a route is refused with a `RouteError` if it's empty, names an unknown segment or is disconnected. U-turns and loops are allowed. The roads, the trips and all of the trips' segments can add up to 2^32 - 1, beyond which `add` fails with `Full`. `Builder` panics if the roads alone are more than that.

## How it works
Each segment has a record of the turns that were taken from it, as runs of cars that are ordered by the roads that led there (core/records.stet, core/runs.stet). That's a graph form of the Burrows-Wheeler transform. A route's passages are one range of those cars, and each turn narrows it to a range on the next segment.

Most steps of a trip go straight on, so the index does no work for those:
- The builder learns *streets*, which are chains of segments that most cars follow (core/streets.stet). It keeps only the turns that leave one, which is about a tenth of a city trip's steps.
- A car keeps its number all along a street. So a record only has runs for the cars that turned off or ended, and going straight on leaves a range as it is.
- A street also has a table of how far each car drove along it, which says at once how many of a range are left (core/reaches.stet). It takes two fifths of the index, and makes questions about five times faster. It's left out where trips repeat so much that it would dwarf the runs.

`finish`, and now and then `add`, use all cores. Cars are sorted by their last few turns (core/sorting.stet), or by a slower suffix sort that takes linear time if many trips are alike for dozens of turns (core/transform.stet).

## Speed
These times are from a shared x86-64 machine with four cores, and vary by a fifth from run to run. bench/load.stet indexes a million trips on 39,600 roads, and asks all three questions about 300,000 routes of 5 to 100 segments:

| Add | Finish | Ask | Index | Peak memory while building |
|-:|-:|-:|-:|-:|
| 0.26 s | 0.14 s | 0.49 s | 20 MB | 91 MB |

bench/main.stet takes the number of trips and the city's width, and asks about routes of up to 20 segments:

| Trips | Roads | Segments driven | Index | Build | Count a route | Count by reading every trip |
|-:|-:|-:|-:|-:|-:|-:|
| 100,000 | 9,800 | 3.4 million | 2 MB | 0.03 s | 0.2 µs | 4 ms |
| 1,000,000 | 39,600 | 68 million | 20 MB | 0.3 s | 0.3 µs | 75 ms |
| 3,000,000 | 159,200 | 411 million | 110 MB | 2.1 s | 0.6 µs | 500 ms |

    stet build bench/main.stet -o tmp/bench && tmp/bench 1000000 100

Three kinds of input cost much more than those. bench/odd.stet times an example of each.
- **Trips that seldom go straight on** hardly compress. Random walks on a grid take about 3 bytes a segment, and just over 4 where each road is driven 100,000 times, which is more than plain lists take.
- **Trips that are alike for very many turns** make the whole index use the slower sort, on one core. One shuttle that circles a block 500 times takes `finish` on a million city trips from 0.14 s to 1.6 s, and doubles its peak memory.
- **A segment that trips left in very many different ways** has its exits tried one by one, at about 15 ns each. `next_turns` does that for a route that ends there. So do `follow` and `divide` for one that goes straight through, if the street has no table. With 70,000 exits, a call takes about 1 ms.

## What's proved, and what's tested
The proofs cover the way in and the way out, and not the middle. **That `finish` turns the stored trips into the right records is only tested,** and so that a route's count and its next turns are the true ones is only tested too.

### Proved
These hold for every call that returns.

Adding trips:
- A trip is accepted exactly when it isn't empty, its segments are known and connected, and there's room. A refused trip leaves the builder as it was.
- The builder stores every accepted trip as it was given, in order and apart from the others. They can be read back from its turns, however often it changes its streets.
- Each trip takes one place of the room for itself and one for each segment, so the roads and the stored turns together never outgrow 32 bits.

Refusals:
- `follow` and `divide` refuse exactly the routes that are empty, disconnected or have an unknown segment, going by the roads that the builder was given.
- A `RouteError` names the first fault and its position. `Full` is only given for a trip that has no fault.
- The check of a trip or a route never panics.

Next turns:
- The turns and the trips that ended add up to the count. Going straight on is counted as whatever is left, so this doesn't show that the cars went where it says.
- Every turn that's listed has a count above 0, with the most common first and then by segment. That none is listed twice is only tested.

Divisions:
- The pieces cover the route in order, with no gap or overlap. A piece is flagged exactly when its count is below the minimum, and a flagged piece is one segment.
- A piece's count is the one that `follow` gives for it. Unless it's flagged or the last, `follow` gives too few for it with one more segment.
- If `follow`'s counts are true for the parts of a route, then no division has fewer pieces, and none gets further in as many (proved.stet).

The two packed forms, each by itself:
- A set of runs that were in order says exactly how many of its numbers are below any limit.
- A street's table says exactly how many of a range of its cars reach each segment.

That `finish` gives these two the right data, and that a record leads to the right one, is only tested.

### Checked at run time
A call panics if one of these checks fails. Only tests show that none does, even in `add` once a trip has passed its own check.
- Every segment has exactly one place among the streets, and connects to the one that's straight ahead of it. That's checked each time that streets are chosen, but the list of where each street starts and ends is only tested.
- A change of streets finds each turn that it needs, and fills exactly the space that it measured.
- The compressed code's indexes are in range, and its arithmetic doesn't overflow. `stet add` reports about 290 such guards.

### Only tested
- Counts, next turns and the trips that ended agree with a plain version that reads every trip (tests/plain.tests). So do the pieces' counts and their number. The tests try random worlds, and every world of up to two trips of up to three segments on three roads.
- Both sorts put the cars in order of their whole history.
- The order in which trips were added changes no answer, nor the index's size.
- `size_in_bytes` is exactly the memory that a copy of the index takes.
- test/large.stet checks answers on up to a million trips, including those for every route of a few sizes that was driven.
- test/capacity.stet fills an index to its last place with laps of a ring, and checks its answers. No test has more than a few million cars on one segment, or an index of more than some tens of megabytes.
