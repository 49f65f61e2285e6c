# Inside tripindex
This page says how the index works, where its code is, and what it was measured to cost. README.md has the calls, and says what's proved.

## How it works
Each segment has a record of the turns that were taken from it, as runs of cars that are ordered by the roads that led there (core/records.stet, core/runs.stet). That's a graph form of the Burrows-Wheeler transform. A route's passages are one range of those cars, and each turn narrows it to a range on the next segment.

Most steps of a trip go straight on, so the index does no work for those:
- The builder learns *streets*, which are chains of segments that most cars follow (core/streets.stet). It keeps only the turns that leave one, which is about a tenth of a city trip's steps.
- A car keeps its number all along a street. So a record only has runs for the cars that turned off or ended, and going straight on leaves a range as it is.
- A street also has a table of how far each car drove along it, which says at once how many of a range are left (core/reaches.stet). It takes two fifths of the index, and makes questions about five times faster. It's left out where trips repeat so much that it would dwarf the runs.

Times are kept apart from the records. Each timed trip's seconds stay in the order that it drove them, in a byte each, with a running total now and then (core/times/storing.stet). For each street that the trip drove, lists have the car's number there, a tally of how far it drove, and where its seconds end (core/times/lists.stet). So a route's range of cars leads straight to its timed passages. Trips' seconds are in the order of where they started, so that finding them takes only a few bits for a trip's first street.

A blank is one of a byte's values, and each running total also notes where the last blank was. So it's quick to tell whether a passage includes one, and then it's left out.

`finish`, and now and then `add`, use all cores. Cars are sorted by their last few turns (core/sorting.stet), or by a slower suffix sort that takes linear time if many trips are alike for dozens of turns (core/transform.stet).

## Where things are
tripindex.stet has the public calls, and core/ has the rest of the package. core/estimating.stet searches for an estimate's pieces. The times are in core/times/, which a trip's seconds pass through in this order:

| File | Its job |
|-|-|
| checking.stet | Decides which times are accepted. |
| collecting.stet | Keeps them in the builder, and notes which trip they came with. |
| storing.stet | Holds the seconds, adds up a range of them and finds its blanks. |
| indexing.stet | Builds the lists that lead from a route to its seconds, at `finish`. |
| lists.stet | Defines those lists, which are made of tally.stet and packed.stet. |
| answering.stet | Counts a route's timed passages and gives their times. |

The tests of the public calls are in tests/, with a plain version of the package. The scripts in test/ check large indexes, and test/support/ has what they share. `stet test --scripts` runs both kinds. The benchmarks are in bench/.

## Speed
These times are from a shared x86-64 machine with four cores, and vary by a fifth from run to run. bench/load.stet indexes a million trips on 39,600 roads, and asks all three questions about 300,000 routes of 5 to 100 segments:

| Add | Finish | Ask | Index | Peak memory while building |
|-:|-:|-:|-:|-:|
| 0.26 s | 0.14 s | 0.49 s | 20 MB | 91 MB |

bench/main.stet takes the number of trips and the city's width, and asks about routes of up to 20 segments:

| Trips | Roads | Segments driven | Index | Build | Count a route | Count by reading every trip |
|-:|-:|-:|-:|-:|-:|-:|
| 100,000 | 9,800 | 3.4 million | 2 MB | 0.03 s | 0.2 µs | 4 ms |
| 1,000,000 | 39,600 | 68 million | 20 MB | 0.3 s | 0.3 µs | 75 ms |
| 3,000,000 | 159,200 | 411 million | 110 MB | 2.1 s | 0.6 µs | 500 ms |

    stet build bench/main.stet -o tmp/bench && tmp/bench 1000000 100

Three kinds of input cost much more than those. bench/odd.stet times an example of each.
- **Trips that seldom go straight on** hardly compress. Random walks on a grid take about 3 bytes a segment, and just over 4 where each road is driven 100,000 times, which is more than plain lists take.
- **Trips that are alike for very many turns** make the whole index use the slower sort, on one core. One shuttle that circles a block 500 times takes `finish` on a million city trips from 0.14 s to 1.6 s, and doubles its peak memory.
- **A segment that trips left in very many different ways** has its exits tried one by one, at about 15 ns each. `next_turns` does that for a route that ends there. So do `follow` and `divide` for one that goes straight through, if the street has no table. With 70,000 exits, a call takes about 1 ms.

## The speed of times
An index with no timed trips has the size and the speed above, and counts, next turns and divisions never read the times. bench/times.stet builds a million city trips whose segments each take under four minutes, and asks about routes of up to 20 segments:

| Roads | Trips timed | Blanks | Add | Finish | Index | Timed count | Times, or a percentile | Estimate |
|-:|-:|-:|-:|-:|-:|-:|-:|-:|
| 39,600 | none | | 0.15 s | 0.08 s | 20 MB | | | |
| 39,600 | a tenth | none | 0.15 s | 0.12 s | 30 MB | 0.4 µs | 3 µs | 20 µs |
| 39,600 | all | none | 0.3 s | 0.5 s | 119 MB | 0.4 µs | 26 µs | 90 µs |
| 39,600 | all | 1 in 30 | 0.45 s | 0.45 s | 119 MB | 19 µs | 24 µs | 190 µs |
| 624 | all | none | 0.08 s | 0.15 s | 21 MB | 0.2 µs | 22 µs | 50 µs |
| 624 | all | 1 in 30 | 0.1 s | 0.15 s | 21 MB | 15 µs | 25 µs | 120 µs |

    stet build bench/times.stet -o tmp/times && tmp/times 1000000 100 1
    tmp/times 1000000 100 1 30

- Once a route has been followed, each timed passage takes 10 to 50 ns, even on a long route. `time_at` finds the times anew on each call, so for many percentiles of a busy route, get `times` once.
- Timing all of a million trips about doubles the peak memory of the program that builds them.
- `estimate` follows each piece several times, so it pays for a segment with very many exits as often.

A trip with only blanks is stored as an untimed one. These costs begin with the first blank in any other:
- `timed_count` reads each of the route's passages by trips that have any time, at 5 to 20 ns each.
- `estimate` reads a part's passages until it has found enough timed ones. So it reads them all for a busy segment that nearly every trip leaves blank.

## The memory that times take
README.md gives the limit and the formula. The scripts test/memory_*.stet measure these for a million trips each:

| Trips | Bytes a segment, with or without blanks |
|-|-:|
| The simulated drivers, in a city 100 junctions wide | 1.44 |
| The same at widths 13, 9 and 8 | 2.00, 2.13, 2.23 |
| Their first five segments, at width 100 | 1.81 |
| Ten legs of 1 to 4 blocks | 2.65 |
| Five segments, turning at three junctions in eight | 2.56 to 2.81 |
| One segment | 2.41 |
| Five segments, turning at 45% of junctions, on quiet roads | 3.13 |
| Eight segments, turning left or right at every junction | 3.29 |

On roads that only a few trips drive, the traffic has more turns than a map shows: about a fifth more in the worst grids that were tried. Drivers who turned at three junctions in eight by the map stayed within three bytes on grids of up to 4 million roads, but took 3.07 on one of 13 million.
