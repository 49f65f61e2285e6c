# tripindex

A compressed index of car trips, as a Stet package. Give it trips as lists of road segments, and it says how many drove an exact route, where they went next, and how to divide a route into well-traveled pieces. Give it their times too, and it estimates how long a journey takes.

Add it to a program with `stet add PATH_TO_THIS_FOLDER dispatch/tripindex`.

```stet
import dispatch/tripindex { Builder, Road }

fn main() {
  // A road is one direction of a street, between two junctions. Its position here is its segment.
  var builder = Builder([
    Road { from: 10, to: 11 },  // 0
    Road { from: 11, to: 12 },  // 1
    Road { from: 12, to: 13 },  // 2
    Road { from: 12, to: 14 },  // 3
  ])

  // A trip may come with the seconds that it spent on each segment.
  builder.add_timed([0, 1, 2], [10, 20, 30])
  builder.add_timed([0, 1], [12, 50])
  builder.add([1, 2])
  builder.add_timed([1, 3], [8, 100])
  builder.add([0, 2]) catch e { Console.print("refused: {e}") }
  index = builder.finish()

  passages = index.follow([0, 1])
  next = passages.next_turns()
  Console.print("{passages.count()} passages, of which {next.ended} ended there")
  for turn in next.turns { Console.print("{turn.count} went on to segment {turn.segment}") }

  for piece in index.divide([0, 1, 3], 2) {
    Console.print("{piece.start}..{piece.end}: count {piece.count}, thin: {piece.is_thin}")
  }

  // The median time of each piece, from pieces that have at least 2 timed passages.
  estimate = index.estimate([0, 1, 3], 2, 50)
  for piece in estimate.pieces {
    time = if piece.time is some(seconds) { "{seconds} s" } else { "no time" }
    Console.print("{piece.start}..{piece.end}: {time}, thin: {piece.is_thin}")
  }

  if estimate.total is some(total) { Console.print("about {total} s in all") }
}
```
```text
refused: the segment at position 1 doesn't start where the one before it ends
2 passages, of which 1 ended there
1 went on to segment 2
0..2: count 2, thin: false
2..3: count 1, thin: true
0..2: 30 s, thin: false
2..3: 100 s, thin: true
about 130 s in all
```

**A total of several pieces' percentiles only approximates the journey's own percentile.** The pieces' times may come from different cars, and a car that's slow on one piece needn't be slow on the next.

To leave a time blank, such as where a van stopped to deliver, write `none` in its place:

```stet
builder.add_partly_timed([0, 1, 2], [10, none, 30])
```

That trip gives route 0 the time 10 and route 2 the time 30. It gives no time to a route that includes segment 1, but still counts as a passage there. A time of 0 is an ordinary time, and not a blank.

Blanks have four effects that may surprise you:
- **A passage that includes a blank counts as a passage, but isn't timed.** So it's in `count`, next turns and `divide`, but not in `timed_count`, `times`, percentiles or an estimate's counts.
- **A journey may have no total.** A segment that every trip leaves blank, such as a depot's, has no time, so no estimate through it has a total. A minimum of 0 can do the same, since it makes the whole route one piece, even if every passage of it has a blank.
- **One blank may slow questions about times throughout the index,** because passages then have to be read to be counted.
- **An estimate may take seconds for many laps that each have a blank.** For 10,000 trips of 50 laps of 20 segments, that of a whole trip takes 0.5 to 1.7 s, depending on the machine.

The demo simulates 20,000 timed trips in a small city, draws a route's pieces on a map, and shows its estimate:

    stet build demo/main.stet -o tmp/demo && tmp/demo

## The calls
A *passage* is one time that a trip drove every segment of a route consecutively. A trip that drives the route twice makes two. A passage is *timed* if its trip has a time for each of the passage's segments, and its *time* is the sum of those, first and last included.

| Call | What it does |
|-|-|
| `Builder(roads)` | Starts an index of a road network. |
| `builder.add(trip)` | Adds a trip, or refuses it and changes nothing. |
| `builder.add_timed(trip, seconds)` | Does the same for a trip with the whole seconds that it spent on each segment, from 0 to 86,400. It takes the same room as any other trip, and counts like one. |
| `builder.add_partly_timed(trip, seconds)` | Does the same, but any of the seconds, or all, may be `none`, which leaves that time blank. |
| `builder.finish()` | Compresses the trips into an `Index`, which lives in memory and never changes. |
| `index.follow(route)` | Finds the route's passages. |
| `passages.count()` | Says how many there are. |
| `passages.next_turns()` | Gives the `turns` that they took next, most common first and then by segment, and how many `ended`. |
| `passages.timed_count()` | Says how many are timed. |
| `passages.times()` | Gives all of their times, shortest first, repeats included. |
| `passages.time_at(percentile)` | Gives the shortest time that at least that percentage of them don't exceed, or none if no passage is timed. So 0 gives the shortest, and 50 the lower of two middle times. |
| `index.divide(route, min_passages)` | Gives the fewest pieces that each have at least that many passages. A segment with too few is a piece of its own, marked `is_thin`. |
| `index.estimate(route, min_passages, percentile)` | Divides a route in that way, but counting only timed passages. Gives the `pieces`, each with its `time` at the percentile if it has a timed passage, and their `total`, which is none if a piece has no time. |
| `index.size_in_bytes()` | Gives the memory that the index's data takes, including the times. |

A trip or a route is refused with a `RouteError` if it's empty, names an unknown segment or is disconnected. U-turns and loops are allowed. The roads, the trips and all of the trips' segments can add up to 2^32 - 1, beyond which `add` fails with `Full`. `Builder` panics if the roads alone are more than that.

`add_timed` and `add_partly_timed` fail with the first of these that applies: a `RouteError`, the `TimeError` `wrong_count`, the `TimeError` `out_of_range` with the first such position, and `Full`. A blank counts toward the number of times and the position. A percentile outside 0 to 100 is refused with `BadPercentile`, but a faulty route is reported first.

## How it works
Each segment has a record of the turns that were taken from it, as runs of cars that are ordered by the roads that led there (core/records.stet, core/runs.stet). That's a graph form of the Burrows-Wheeler transform. A route's passages are one range of those cars, and each turn narrows it to a range on the next segment.

Most steps of a trip go straight on, so the index does no work for those:
- The builder learns *streets*, which are chains of segments that most cars follow (core/streets.stet). It keeps only the turns that leave one, which is about a tenth of a city trip's steps.
- A car keeps its number all along a street. So a record only has runs for the cars that turned off or ended, and going straight on leaves a range as it is.
- A street also has a table of how far each car drove along it, which says at once how many of a range are left (core/reaches.stet). It takes two fifths of the index, and makes questions about five times faster. It's left out where trips repeat so much that it would dwarf the runs.

Times are kept apart from the records. Each timed trip's seconds stay in the order that it drove them, in a byte each, with a running total now and then (core/times/storing.stet). For each street that the trip drove, lists have the car's number there, how far it drove and where its seconds are (core/times/lists.stet). So a route's range of cars leads straight to its timed passages. Trips' seconds are in the order of where they started, so that finding them takes only a few bits for a trip's first street.

A blank is one of a byte's values, and each running total also notes where the last blank was. So it's quick to tell whether a passage includes one, and then it's left out.

`finish`, and now and then `add`, use all cores. Cars are sorted by their last few turns (core/sorting.stet), or by a slower suffix sort that takes linear time if many trips are alike for dozens of turns (core/transform.stet).

## Speed
These times are from a shared x86-64 machine with four cores, and vary by a fifth from run to run. bench/load.stet indexes a million trips on 39,600 roads, and asks all three questions about 300,000 routes of 5 to 100 segments:

| Add | Finish | Ask | Index | Peak memory while building |
|-:|-:|-:|-:|-:|
| 0.26 s | 0.14 s | 0.49 s | 20 MB | 91 MB |

bench/main.stet takes the number of trips and the city's width, and asks about routes of up to 20 segments:

| Trips | Roads | Segments driven | Index | Build | Count a route | Count by reading every trip |
|-:|-:|-:|-:|-:|-:|-:|
| 100,000 | 9,800 | 3.4 million | 2 MB | 0.03 s | 0.2 µs | 4 ms |
| 1,000,000 | 39,600 | 68 million | 20 MB | 0.3 s | 0.3 µs | 75 ms |
| 3,000,000 | 159,200 | 411 million | 110 MB | 2.1 s | 0.6 µs | 500 ms |

    stet build bench/main.stet -o tmp/bench && tmp/bench 1000000 100

Three kinds of input cost much more than those. bench/odd.stet times an example of each.
- **Trips that seldom go straight on** hardly compress. Random walks on a grid take about 3 bytes a segment, and just over 4 where each road is driven 100,000 times, which is more than plain lists take.
- **Trips that are alike for very many turns** make the whole index use the slower sort, on one core. One shuttle that circles a block 500 times takes `finish` on a million city trips from 0.14 s to 1.6 s, and doubles its peak memory.
- **A segment that trips left in very many different ways** has its exits tried one by one, at about 15 ns each. `next_turns` does that for a route that ends there. So do `follow` and `divide` for one that goes straight through, if the street has no table. With 70,000 exits, a call takes about 1 ms.

### The memory that times take
**On a million timed trips whose segments each take under four minutes, times add at most three bytes a segment, blank or not, if the trips:**
- **average at least five segments, and**
- **make at most three turns for every eight segments.**

To count turns before you build, count how often your trips step from each segment to each other one. A step is a *turn* unless it's both the commonest way out of the first segment and the commonest way into the second, with ties going to the higher-numbered segment. A step that crosses a *cut* is a turn too. A chain of commonest ways is cut after every 128 segments, counting from its start. A ring of them is cut just before its lowest-numbered segment, and is a chain from there, so every lap of a ring has a turn. On busy roads where most cars go straight on, those are the turns that a map shows. On roads that only a few trips drive, there are more: about a fifth more in the worst grids that were tried.

For these or any other trips, times add at most:

| For each | Bytes |
|-|-:|
| Segment, blank or not | 1.1 |
| Trip | 1.8 |
| Turn | 4 |

- A turn's 4 bytes are for up to 8 million segments in all. Each doubling beyond that adds an eighth of a byte, so it's 4.25 at 25 million.
- If only one trip in n is timed, count just those trips, but find the commonest ways from them all. Add (3 + log2 n) / 8 bytes for each trip and each turn, which is 0.8 at one in ten.
- A segment that takes 254 seconds or more adds four more bytes, and the first timed trip adds about 100.

The scripts in test/ count turns in that way, and measure these for a million trips each:

| Trips | Bytes a segment, with or without blanks |
|-|-:|
| The simulated drivers, in a city 100 junctions wide | 1.44 |
| The same at widths 13, 9 and 8 | 2.00, 2.13, 2.23 |
| Their first five segments, at width 100 | 1.81 |
| Ten legs of 1 to 4 blocks | 2.65 |
| Five segments, turning at three junctions in eight | 2.56 to 2.81 |
| One segment | 2.41 |
| Five segments, turning at 45% of junctions, on quiet roads | 3.13 |
| Eight segments, turning left or right at every junction | 3.29 |

### The speed of times
An index with no timed trips has the size and the speed above, and counts, next turns and divisions never read the times. bench/times.stet builds a million city trips whose segments each take under four minutes, and asks about routes of up to 20 segments:

| Roads | Trips timed | Blanks | Add | Finish | Index | Timed count | Times, or a percentile | Estimate |
|-:|-:|-:|-:|-:|-:|-:|-:|-:|
| 39,600 | none | | 0.15 s | 0.08 s | 20 MB | | | |
| 39,600 | a tenth | none | 0.15 s | 0.12 s | 30 MB | 0.4 µs | 3 µs | 20 µs |
| 39,600 | all | none | 0.3 s | 0.5 s | 119 MB | 0.4 µs | 26 µs | 90 µs |
| 39,600 | all | 1 in 30 | 0.45 s | 0.45 s | 119 MB | 19 µs | 24 µs | 190 µs |
| 624 | all | none | 0.08 s | 0.15 s | 21 MB | 0.2 µs | 22 µs | 50 µs |
| 624 | all | 1 in 30 | 0.1 s | 0.15 s | 21 MB | 15 µs | 25 µs | 120 µs |

    stet build bench/times.stet -o tmp/times && tmp/times 1000000 100 1
    tmp/times 1000000 100 1 30

- Once a route has been followed, each timed passage takes 10 to 50 ns, even on a long route. `time_at` finds the times anew on each call, so for many percentiles of a busy route, get `times` once.
- Timing all of a million trips about doubles the peak memory of the program that builds them.
- `estimate` follows each piece several times, so it pays for a segment with very many exits as often.

A trip with only blanks is stored as an untimed one. These costs begin with the first blank in any other:
- `timed_count` reads each of the route's passages by trips that have any time, at 5 to 20 ns each.
- `estimate` reads a part's passages until it has found enough timed ones. So it reads them all for a busy segment that nearly every trip leaves blank.

## What's proved, and what's tested
The proofs cover how trips are checked and stored, and how pieces, percentiles and totals are worked out from a route's counts and times. **That those counts and times, and the next turns, are the true ones is only tested.** That includes:
- that `finish` builds the right index from the stored trips, and that a question reads the right part of it
- that stored seconds stay with the trip that they came with
- that a route's times leave out just the passages with a blank, so that a blank never counts as 0 seconds and costs a trip none of its other times

### Proved
These hold for every call that returns.

Adding trips:
- A trip is accepted exactly when it isn't empty, its segments are known and connected, and there's room. If it comes with times, it also needs a blank or a time from 0 to 86,400 for each segment.
- A trip is refused for its first fault, in the order given above, and the error has the right position, counting blanks. `Full` is only given for a trip that has no fault.
- A refused trip leaves the builder as it was.
- The builder keeps every accepted trip's segments, in order and apart from other trips.
- An accepted trip's seconds and blanks are stored as they were given, and earlier ones don't change. A trip with only blanks stores none.
- Each trip takes one place for itself and one for each segment, and these and the roads never exceed the `capacity`. That the capacity is 2^32 - 1 is only tested.

Refusing routes:
- `follow`, `divide` and `estimate` refuse a route exactly when it's empty, disconnected or has an unknown segment, going by the roads that the builder was given. The error names the first fault and its position.
- The check of a trip or a route never panics.

Next turns:
- The turns and the trips that ended add up to the count. Going straight on is counted as whatever is left, so this doesn't show that the cars went where it says.
- Every turn that's listed has a count above 0, with the most common first and then by segment. That none is listed twice is only tested.

Divisions:
- The pieces cover the route in order, with no gap or overlap. A piece is thin exactly when its count is below the minimum, and a thin piece is one segment.
- A piece's count is the one that `follow` gives for it. Unless it's thin or the last, one more segment would leave it with too few passages.
- If `follow`'s counts are true, then no other division has fewer pieces, or gets further along the route in the same number (proved.stet).

Percentiles and estimates:
- `times` gives the shortest first. `time_at` gives the shortest of them that at least that percentage don't exceed, and none only if `times` is empty.
- `time_at` and `estimate` refuse a percentile exactly when it's outside 0 to 100. `estimate` reports a faulty route first.
- An estimate's pieces meet all of the rules above for a division, going by `timed_count`.
- Each piece's time is what `time_at` gives for that piece alone. There's a total exactly when every piece has a time, and it's their sum.

Five parts of the index are proved by themselves, for whatever data they're given:
- The stored seconds give the exact sum of any range that has no blank. Putting ranges of them in another order keeps each range's times.
- They say exactly whether a range has a blank, and the filter that uses them drops just the ranges that do.
- A turn's runs of cars, if they were given in order, say exactly how many of those cars have a number below any limit.
- A street's table says exactly how many of a range of its cars reach each segment.
- So does the tally of timed cars. That it then lists just those cars is only tested.

### Checked at run time
A call panics if one of these checks fails. Only tests show that none does, even in `add` once a trip has passed its own check.
- Every segment has exactly one place among the streets, and connects to the one that's straight ahead of it. That's checked each time that streets are chosen, but the list of where each street starts and ends is only tested.
- A change of streets finds each turn that it needs, and fills exactly the space that it measured.
- The compressed code's indexes are in range, and its arithmetic doesn't overflow. `stet add` reports about 380 such guards.

### Only tested
- Counts, next turns and the trips that ended agree with a plain version that reads every trip (tests/plain.tests). So do the pieces' counts and their number. The tests try random worlds, and every world of up to two trips of up to three segments on three roads.
- A route's times are exactly those of its timed passages, each from one car, and `timed_count` is their number. These and estimates are compared with the plain version in random worlds, with and without blanks.
- Both sorts put the cars in order of their whole history.
- The order in which trips were added changes no answer, nor the index's size.
- `size_in_bytes` is exactly the memory that a copy of the index asks for. The allocator rounds each large list up, which can take a few MB more.
- The scripts test/memory_*.stet check the limit of three bytes, and the formula, on a million trips of each of 22 shapes. Some are at the limit's edge, and some are drawn at random.
- test/large.stet checks answers on up to a million trips, including those for every route of a few sizes that was driven.
- The scripts test/times_*.stet check times and estimates on up to a million city trips, that times add at most three bytes a segment there, and that one passage is found quickly among millions of other cars. They do so both without blanks and with one time in thirty blank.
- test/capacity.stet fills an index to its last place with laps of a ring, and checks its answers. slow/capacity.stet does so with times and with a blank, and takes about 10 GB, so it's run by hand. No other test has an index of more than 150 MB, and none has more than a few million cars on one segment.
