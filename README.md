# tripindex

A compressed index of car trips, as a Stet package. Give it trips as lists of road segments, and it says how many drove an exact route, where they went next, and how to divide a route into well-traveled pieces.

Add it to a program with `stet add PATH_TO_THIS_FOLDER dispatch/tripindex`.

```stet
import dispatch/tripindex { Builder, Road }

fn main() {
  // A road is one direction of a street, between two junctions. Its position here is its segment.
  var builder = Builder([
    Road { from: 10, to: 11 },  // 0
    Road { from: 11, to: 12 },  // 1
    Road { from: 12, to: 13 },  // 2
    Road { from: 12, to: 14 },  // 3
  ])

  builder.add([0, 1, 2])
  builder.add([0, 1])
  builder.add([1, 2])
  builder.add([1, 3])
  builder.add([0, 2]) catch e { Console.print("refused: {e}") }
  index = builder.finish()

  passages = index.follow([0, 1])
  next = passages.next_turns()
  Console.print("{passages.count()} passages, of which {next.ended} ended there")
  for turn in next.turns { Console.print("{turn.count} went on to segment {turn.segment}") }

  for piece in index.divide([0, 1, 3], 2) {
    Console.print("{piece.start}..{piece.end}: count {piece.count}, thin: {piece.is_thin}")
  }
}
```
```text
refused: the segment at position 1 doesn't start where the one before it ends
2 passages, of which 1 ended there
1 went on to segment 2
0..2: count 2, thin: false
2..3: count 1, thin: true
```

The demo simulates 20,000 trips in a small city, and draws a route's pieces on a map:

    stet build demo/main.stet -o tmp/demo && tmp/demo

## The calls
A *passage* is one time that a trip drove every segment of a route consecutively. A trip that drives the route twice makes two.

| Call | What it does |
|-|-|
| `Builder(roads)` | Starts an index of a road network. |
| `builder.add(trip)` | Adds a trip, or refuses it and changes nothing. |
| `builder.finish()` | Compresses the trips into an `Index`, which lives in memory and never changes. |
| `index.follow(route)` | Finds the route's passages. |
| `passages.count()` | Says how many there are. |
| `passages.next_turns()` | Gives the `turns` that they took next, most common first and then by segment, and how many `ended`. |
| `index.divide(route, min_passages)` | Gives the fewest pieces that each have at least that many passages. A segment with too few is a piece of its own, marked `is_thin`. |
| `index.size_in_bytes()` | Gives the memory that the index's data takes. |

A trip or a route is refused with a `RouteError` if it's empty, names an unknown segment or is disconnected. U-turns and loops are allowed. The roads, the trips and all of the trips' segments can add up to 2^32 - 1, beyond which `add` fails with `Full`.

## How it works
Each segment has a record of the turn that every visit to it took next, ordered by the roads that led there (core/transform.stet). That's a graph form of the Burrows-Wheeler transform. Cars that came the same way tend to go the same way, so the turns form long runs, which are packed into bits (core/runs.stet). A route's passages are one range of its last segment's record, and each turn maps that range to a range of the next record (core/records.stet).

A turn costs a binary search and a scan of at most two blocks, each of 8 runs for every exit that's been taken from the segment. These times are from one core of an x86-64 machine, for routes of up to 20 segments:

| Trips | Roads | Segments driven | Index | Build | Count a route | Count by reading every trip |
|-:|-:|-:|-:|-:|-:|-:|
| 100,000 | 9,800 | 3.4 million | 1.2 MB | 0.2 s | 1.4 µs | 3 ms |
| 1,000,000 | 39,600 | 68 million | 11 MB | 6 s | 3 µs | 76 ms |
| 3,000,000 | 159,200 | 411 million | 57 MB | 43 s | 6 µs | 400 ms |

Building takes far more memory than the index does. The benchmark peaks at about 15 bytes for each segment driven, including its own copy of the trips. For the second row, run:

    stet build bench/main.stet -o tmp/bench && tmp/bench 1000000 100

## What's proved, and what's tested
Proved, for every call that returns:
- A trip is accepted exactly when it isn't empty, its segments are known and connected, and there's room. A refused trip leaves the builder as it was.
- `follow` and `divide` refuse exactly the routes that are empty, disconnected or have an unknown segment.
- A division's pieces cover the route in order, with no gap or overlap. A piece is flagged exactly when the count that it reports is below the minimum, and a flagged piece is one segment. That the count is right is only tested.

Only tested, against a plain version that reads every trip (tests/plain.tests):
- Counts, next turns and the trips that ended are right, and the last two add up to the first.
- No division has fewer pieces.

test/large.stet also checks counts and turns on millions of segments. Indexing and arithmetic in the compressed code are checked at run time, so a slip there would panic and not read out of range.
