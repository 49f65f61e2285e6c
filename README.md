# tripindex

This Stet package keeps car trips in a compressed index. Give it trips as lists of road segments, and it says how many drove an exact route, where they went next, and how to divide a route into well-traveled pieces. Give it their times too, and it estimates how long a journey takes from the cars that really drove it.

Its answers are about passages. A *passage* is one time that a trip drove every segment of a route consecutively, so a trip that drives the route twice makes two. A passage is *timed* if its trip has a time for each of the passage's segments, and its *time* is the sum of those, first and last included.

## Estimating a journey
Add the package to a program with `stet add PATH_TO_THIS_FOLDER dispatch/tripindex`. Then give a builder your roads and trips, finish it, and ask the index about a route. This program prints the lines that follow it.

```stet
import dispatch/tripindex { Builder, Road }

fn main() {
  // A road is one direction of a street, between two junctions. Its position here is its segment.
  var builder = Builder([
    Road { from: 10, to: 11 },  // 0
    Road { from: 11, to: 12 },  // 1
    Road { from: 12, to: 13 },  // 2
    Road { from: 12, to: 14 },  // 3
  ])

  // A trip may come with the seconds that it spent on each segment.
  builder.add_timed([0, 1, 2], [10, 20, 30])
  builder.add_timed([0, 1], [12, 50])
  builder.add([1, 2])
  builder.add_timed([1, 3], [8, 100])
  builder.add([0, 2]) catch e { Console.print("refused: {e}") }
  index = builder.finish()

  passages = index.follow([0, 1])
  next = passages.next_turns()
  Console.print("{passages.count()} passages, of which {next.ended} ended there")
  for turn in next.turns { Console.print("{turn.count} went on to segment {turn.segment}") }

  for piece in index.divide([0, 1, 3], 2) {
    Console.print("{piece.start}..{piece.end}: count {piece.count}, thin: {piece.is_thin}")
  }

  // The median time of each piece, from pieces that have at least 2 timed passages.
  estimate = index.estimate([0, 1, 3], 2, 50)
  for piece in estimate.pieces {
    time = if piece.time is some(seconds) { "{seconds} s" } else { "no time" }
    Console.print("{piece.start}..{piece.end}: {time}, thin: {piece.is_thin}")
  }

  if estimate.total is some(total) { Console.print("about {total} s in all") }
}
```
```text
refused: the segment at position 1 doesn't start where the one before it ends
2 passages, of which 1 ended there
1 went on to segment 2
0..2: count 2, thin: false
2..3: count 1, thin: true
0..2: 30 s, thin: false
2..3: 100 s, thin: true
about 130 s in all
```

**A total of several pieces' percentiles only approximates the journey's own percentile.** The pieces' times may come from different cars, and a car that's slow on one piece needn't be slow on the next.

For a larger example, the demo simulates 20,000 timed trips in a small city, draws a route's pieces on a map, and shows its estimate:

    stet build demo/main.stet -o tmp/demo && tmp/demo

## Leaving a time blank
To leave a time blank, such as where a van stopped to deliver, write `none` in its place:

```stet
builder.add_partly_timed([0, 1, 2], [10, none, 30])
```

That trip gives route 0 the time 10 and route 2 the time 30, but gives no time to a route that includes segment 1. A time of 0 is an ordinary time, and not a blank. A trip with only blanks is the same as an untimed one.

Blanks have four effects that may surprise you:
- **A passage that includes a blank counts as a passage, but isn't timed.** So it's in `count`, next turns and `divide`, but not in `timed_count`, `times`, percentiles or an estimate's counts.
- **A journey may have no total.** A segment that every trip leaves blank, such as a depot's, has no time, so no estimate through it has a total. A minimum of 0 can do the same, since it makes the whole route one piece, even if every passage of it has a blank.
- **One blank may slow questions about times throughout the index,** because passages then have to be read to be counted.
- **An estimate may take seconds for many laps that each have a blank.** For 10,000 trips of 50 laps of 20 segments, that of a whole trip takes 0.5 to 1.7 s, depending on the machine.

## The calls
| Call | What it does |
|-|-|
| `Builder(roads)` | Starts an index of a road network. |
| `builder.add(trip)` | Adds a trip, or refuses it and changes nothing. |
| `builder.add_timed(trip, seconds)` | Does the same for a trip with the whole seconds that it spent on each segment, from 0 to 86,400. It takes the same room as any other trip, and counts like one. |
| `builder.add_partly_timed(trip, seconds)` | Does the same, but any of the seconds, or all, may be `none`, which leaves that time blank. |
| `builder.finish()` | Compresses the trips into an `Index`, which lives in memory and never changes. |
| `index.follow(route)` | Finds the route's passages. |
| `passages.count()` | Says how many there are. |
| `passages.next_turns()` | Gives the `turns` that they took next, most common first and then by segment, and how many `ended`. |
| `passages.timed_count()` | Says how many are timed. |
| `passages.times()` | Gives all of their times, shortest first, repeats included. |
| `passages.time_at(percentile)` | Gives the shortest time that at least that percentage of them don't exceed, or none if no passage is timed. So 0 gives the shortest, and 50 the lower of two middle times. |
| `index.divide(route, min_passages)` | Gives the fewest pieces that each have at least that many passages. A segment with too few is a piece of its own, marked `is_thin`. |
| `index.estimate(route, min_passages, percentile)` | Divides a route in that way, but counting only timed passages. Gives the `pieces`, each with its `time` at the percentile if it has a timed passage, and their `total`, which is none if a piece has no time. |
| `index.size_in_bytes()` | Gives the memory that the index's data takes, including the times. |

A trip or a route is refused with a `RouteError` if it's empty, names an unknown segment or is disconnected. U-turns and loops are allowed. The roads, the trips and all of the trips' segments can add up to 2^32 - 1, beyond which `add` fails with `Full`. `Builder` panics if the roads alone are more than that.

`add_timed` and `add_partly_timed` fail with the first of these that applies: a `RouteError`, the `TimeError` `wrong_count`, the `TimeError` `out_of_range` with the first such position, and `Full`. A blank counts toward the number of times and the position. A percentile outside 0 to 100 is refused with `BadPercentile`, but a faulty route is reported first.

## What's proved, and what's only tested
The proofs cover how trips are checked and stored, and how pieces, percentiles and totals are worked out from a route's counts and times. **That those counts and times, and the next turns, are the true ones is only tested.**

### Proved
These hold for every call that returns.

- **Accepting trips.** A trip is accepted exactly when it has none of the faults above and there's room. Otherwise it's refused for its first fault, with the right position, and the builder stays as it was. The roads, the trips and their segments never add up to more than the `capacity`.
- **Keeping trips.** The builder keeps every accepted trip's segments, in order and apart from other trips. It stores the seconds and blanks as they were given, unless all are blank, and earlier ones don't change.
- **Refusing questions.** `follow`, `divide` and `estimate` refuse a route exactly when it's empty, disconnected or has an unknown segment, and name its first fault. That check never panics. A percentile is refused exactly when it's outside 0 to 100, and a faulty route is reported first.
- **Next turns.** The turns are listed in the order given above, each has a count above 0, and they add up to the route's count together with the trips that ended. Going straight on is counted as whatever is left, so this doesn't show that the cars went where it says.
- **Divisions.** The pieces cover the route in order, with no gap or overlap, and each has the count that `follow` gives for it. A piece is thin exactly when that's below the minimum, and then it's one segment. Any other piece but the last would have too few with one more segment. If `follow`'s counts are true, no other division has fewer pieces, or gets further along the route in the same number.
- **Percentiles.** `times` gives the shortest first. `time_at` gives the shortest of them that at least that percentage don't exceed, and none only if there are no times.
- **Estimates.** An estimate's pieces meet those rules for a division, going by `timed_count`. Each piece's time is what `time_at` gives for that piece alone. There's a total exactly when every piece has a time, and it's their sum.

Some parts of the index are also proved by themselves, for whatever data they're given. The stored seconds keep their values when they're reordered, give the exact sum of a range that has no blank, and say exactly whether it has one. The filter that uses them drops just the ranges that do. A turn's runs of cars, if they were given in order, say exactly how many have a number below any limit. A street's table, and the tally of timed cars, say exactly how many of a range reach each segment. [INTERNALS.md](INTERNALS.md) describes those parts.

### Only tested
- Counts, next turns, pieces, times and estimates agree with a plain version that reads every trip, in random worlds with and without blanks. Counts, turns and pieces also do in every world of up to two trips of up to three segments on three roads.
- So only tests show that `finish` builds the right index, that a question reads the right part of it, and that no turn is listed twice. The same goes for seconds staying with their own trip, and for a route's times leaving out just the passages with a blank.
- The order in which trips were added changes no answer, nor the index's size.
- `size_in_bytes` is exactly the memory that a copy of the index asks for. The allocator rounds each large list up, which can take a few MB more.
- The limit and the formula for memory, below, hold on a million trips of each of 22 shapes, and the formula holds for laps of a short ring.
- Scripts check the answers on up to a million trips, with and without times and blanks, and that one passage is found quickly among millions of other cars.
- The capacity is 2^32 - 1. One script fills an index to its last place with laps of a ring, and checks its answers. slow/capacity.stet does so with times, but takes about 10 GB, so it's run by hand. No other test has an index of more than 150 MB, and none has more than a few million cars on one segment.
- The index checks itself as it runs, with about 385 guards on its positions and arithmetic and a few checks of its own layout. A call panics if one of those fails, and only tests show that none does.

## Memory
A million simulated city trips, of 68 million segments in all, make an index of 20 MB, or 119 MB with their times. Trips that seldom go straight on hardly compress. [INTERNALS.md](INTERNALS.md) explains how the index works, and has the measurements of its speed and size.

**On a million timed trips whose segments each take under four minutes, times add at most three bytes a segment, blank or not, if the trips average at least five segments and make at most three turns for every eight segments.**

Here a turn is defined by the traffic. A step from one segment to the next is a *turn* if either of these is true:
- It isn't both the commonest way out of the first segment and the commonest way into the second. Ties go to the higher-numbered segment.
- It crosses a *cut*. The index cuts a chain of commonest ways after every 128 segments, counting from its start. It cuts a ring of them just before its lowest-numbered segment, and treats it as a chain from there.

On busy roads where most cars go straight on, those are about the turns that a map shows, but quiet roads have more. Laps of a short ring have more too. If trips drive 1, 0 five times around a ring of two roads, each step into road 0 crosses the cut, so they make five turns in ten segments. The limit doesn't cover them, and a million of them take 32.7 MB for their times.

For any trips at all, times add no more than this formula gives:

| For each | Bytes |
|-|-:|
| Segment, blank or not | 1.1 |
| Trip | 1.8 |
| Turn | 4 |

- A turn's 4 bytes are for up to 8 million segments in all. Each doubling beyond that adds an eighth of a byte, so it's 4.25 at 25 million.
- If only one trip in n is timed, count just those trips, but find the commonest ways from them all. Add (3 + log2 n) / 8 bytes for each trip and each turn, which is 0.8 at one in ten.
- A segment that takes 254 seconds or more adds four more bytes, and the first timed trip adds about 100.
