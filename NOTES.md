# Notes

## Open questions
- What counts as a turn, for the limit on memory? The ticket covers trips that turn no more often than its ten legs, but roads here have no directions. So rule 10 defines a turn by the traffic, and allows three for every eight segments, where the ten legs have nine in 25. On roads that only a few trips drive, that finds more turns than a map would. Drivers who turn at three junctions in eight stayed within three bytes on grids of up to 4 million roads, but took 3.07 on one of 13 million.

## Rules that must always hold
1. A route's count is exactly the number of times that trips drove all of its segments, in order, with nothing between them. The end of one trip never joins the start of another.
2. The counts of the next turns, plus the trips that ended there, equal the route's count, and each says where those cars really went.
3. A division covers the route once, in order. Every piece has enough passages, or else is one segment that's flagged as thin. An estimate's pieces are such a division, counting only timed passages.
4. No division of that kind has fewer pieces.
5. A trip with disconnected segments is refused. A connected trip is accepted while there's room, if it has no times, or has either a blank or a time from 0 to 86,400 seconds for each segment. A refused trip leaves nothing behind, neither segments nor times.
6. A route's times are exactly those of its timed passages, one for each, and each comes from one car driving the whole route, whatever the order in which trips were added. A passage is timed exactly when its trip has a time for each of the passage's segments.
7. An estimate's total is exactly the sum of its pieces' times, each being what that piece gives when asked about alone. A missing time is never treated as zero.
8. A blank costs a trip none of its times elsewhere, before it or after it.
9. A program that leaves nothing blank gets every answer that it got before there were blanks.
10. On a million timed trips whose segments each take under four minutes, times add at most three bytes a segment, blank or not, if the trips average at least five segments and make at most three turns for every eight segments. A step from one segment to the next is a turn unless it's both the commonest way out of the first and the commonest way into the second.
11. The reported size is the memory that the index's data takes, whatever the order of its trips.

## Other rules
- Every count is of passages, even where two of one trip overlap on a loop.
- Each thin segment is a piece of its own, even beside another, and "fewest" applies to the rest of the route.
- Of several divisions with the fewest pieces, the one whose earlier pieces are longest is returned.
- With a minimum of 0 or less, the whole route is one piece, even if nobody drove it.
- A trip is refused for the first of these that applies: a fault in its segments, more or fewer times than segments, its first time that's out of range, and no room. Blanks count toward the number of times and the position.
- A timed trip, with or without blanks, takes the same room as any other, and counts like any other in counts, next turns and divisions.
- A percentile outside 0 to 100 is refused even where there's no timed passage, but a faulty route is reported first.
- The order in which trips were added changes no answer, nor the index's size.
- On any trips, also where only some are timed, times stay within the formula in README.md. That's at most 1.1 bytes for each segment, 1.8 for each trip and 4 for each turn, if all are timed and have up to 8 million segments.
- An index with no timed trips pays nothing for times, and a blank takes no more memory than a time.
- A trip whose times are all blank is the same as an untimed one.
- A question about times may take longer the more passages it concerns, including those with a blank, but doesn't search all the trips.
- The owner accepts that going straight on isn't stored, that hubs with thousands of exits are slow, and the costs in README.md for circling shuttles and random walks. The owner also accepts the four effects of blanks that README.md lists.
