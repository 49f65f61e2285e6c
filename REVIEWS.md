# Reviews

## 2027-01-08, at dd7cc4b
No wrong answer, lost data or panic was found. There's one small bug, in the memory that times take.

### Bug: times take more than three bytes a segment on some city trips
NOTES.md says that on a million city trips whose segments each take under four minutes, times add at most three bytes for each timed segment, also with one time in thirty blank. Both tickets on times ask for that. No exception is made for small cities, short trips or frequent turns, and README.md only warns of random walks.

    stet build bench/times.stet -o tmp/times && tmp/times 1000000 9 1 30

That should print at most 3 bytes, and prints 3.11. Each row below is a million trips from demo/city.stet, with times from its `random_seconds`, and gives the bytes added for each segment:

| Trips | No blanks | One in thirty blank |
|-|-:|-:|
| Width 100, by `City.route`: ten legs of 1 to 4 blocks each, alternately across and up or down, never doubling back | 3.43 | 3.62 |
| Width 100, the first 3 segments of each `random_trip` | 3.41 | 3.62 |
| Width 100, the first 5 segments of each | 2.85 | 3.04 |
| The benchmark at width 9 | 2.90 | 3.11 |
| The benchmark at width 8 | 3.08 | 3.26 |
| The benchmark at width 5 | 3.38 | 3.59 |

The limit holds in the two cities that README.md measures, of widths 13 and 100.

### For the owner to decide
These are as README.md and NOTES.md describe them, but could hurt a user.
1. **A segment that's always left blank leaves every journey through it with no total.** With a million trips of 30 segments that all leave the 16th blank, as at a depot, that segment is thin and has no time, so the estimate's total is none. That follows from the open question in NOTES.md.
2. **A minimum of 0 can give no total where a minimum of 1 gives one.** With two trips on 0, 1, 2, timed `[10, none, 30]` and `[none, 20, 30]`, that route's estimate is 60 with minimum 1. With minimum 0, it's one piece that isn't thin and has no time.
3. **One blank slows the whole index.** Adding one trip with one blank to a million timed city trips takes `timed_count` from 0.9 µs to 37 µs, about doubles the time of an estimate, and adds 12.6 MB.
4. **Estimates are slow for shuttles that leave a stop blank on every lap.** With 10,000 trips of 50 laps of a 20-segment ring, the estimate of a whole trip with minimum 30 takes 1.3 s, against 0.3 ms with no blanks.

### What was tried
- About 97,000 random indexes were compared with a new plain version, on counts, next turns, divisions, times, percentiles and estimates. They had 1 to 70,000 roads and up to 4 million segments driven, and 1,600 of them were drawn with limits of 300,000 segments or more. They mixed all three kinds of trip, with rings of 127 to 129 roads, hubs, many identical trips, traffic that changes partway, 0 to 97% blanks, times around 255 and at 86,400, and the least and greatest minimums.
- Each was built twice, with its trips shuffled and refused trips among them, and had the same size both times. A fifth of the builders were copied and finished halfway, and then added to.
- No roads, no trips, the least and greatest Int as a time, blanks beside each kind of refusal, and a passage of 3 million segments whose time is beyond 32 bits.
- The README's first example, in a new program after `stet add`. It prints what's shown.
- A full index wasn't tried, and the gate wasn't run.

### What's called proved
In a scratch copy, `stet prove` still passed with all three of these slips: `add_timed` gave a trip's seconds to another trip, `times` counted blanks as 0 seconds, and `capacity` was 1,000. So README.md should say that those are only tested.

## 2027-01-09, at f2bee24
No new bug was found, and there's nothing new for the owner to decide. The code hasn't changed since the review above, so its bug and its four questions are still open: `tmp/times 1000000 9 1 30` still prints 3.11.

### What was tried
This review looked at sizes, builds and callers that the last one didn't.

**Large indexes.** A program outside the project imported the package, and drove random trips on a grid that wraps around. For 22 to 2,002 routes in each index, it compared counts, next turns and times with a reading of every trip, and checked a division and an estimate where the answer is known. Four threads asked at once, and every answer was right. Each index here had timed trips with blanks:

| What was large | Roads | Segments driven | Index | `finish` |
|-|-:|-:|-:|-:|
| 99% of the capacity, in trips that turn | 40,000 | 4.25 billion | 4.5 GB | 45 s |
| Random walks, with over 4 GiB of records | 360,000 | 1.7 billion | 4.6 GB | 79 s |
| 1.1 billion trips, so over 2^31 stored turns | 40,000 | 1.1 billion | 10 MB | 16 s |
| Over 100 million cars on one segment | 4 | 450 million | 3 MB | 7 s |
| 5,000 long trips, each repeated 1,600 times | 40,000 | 1.6 billion | 254 MB | 83 s |
| A country's roads | 36 million | 252 million | 2.4 GB | 24 s |
| Five trips of up to 50 million segments | 40,000 | 106 million | 557 MB | 9 s |

slow/capacity.stet also passes, in 40 s and 9.5 GB.

- **Junction numbers.** Two million roads were numbered in eight ways, including negative numbers, packed coordinates, multiples of 2^40, and those at the ends of 32 and 64 bits. All gave right answers and the same size, in about the same time.
- **Edges of the stored forms.** Streets of 2, 5, 127 and 128 segments were driven by each number of cars within two of 256, 512, 768, 16,384, 32,768, 65,280, 65,536 and 131,072. Their counts, ended trips and times were right.
- **Other builds.** Three indexes had right answers and the same size on one core, without AVX-512, in a development build, in JavaScript and in Wasm. Node 22 crashed once while running the Wasm, and didn't with its own flag `--no-turbo-fast-api-calls`, so that looks like Node's fault.
- **Programs from before blanks.** The tests in tests/ at aa7be22 pass unchanged on today's package. bench/load.stet and bench/times.stet give the same answers, sizes and speed at both commits, as the ticket asks.
- **Few timed trips.** With from one trip in 2 to one in 1,000 timed, times cost about as much for each segment as when all are, at widths 9, 13 and 100.
- **A caller's release.** The README's example, with its trip with a blank added, passes `stet release` in a new program and prints the right answers. `stet prove deps` passes there, though `stet add` leaves out proofs/.

The slower sort wasn't tried on a full index. The gate wasn't run, and what README.md calls proved wasn't checked again.
