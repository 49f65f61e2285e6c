# Notes

## Open questions
- Is a passage timed if one of its own segments is blank? The ticket on blanks doesn't say. Here it isn't, since its time is unknown and a missing time is never zero. So it's left out of `timed_count`, times, percentiles and an estimate's counts, and an estimate divides a route where too few cars have all of its times.

## Rules that must always hold
1. A route's count is exactly the number of times that trips drove all of its segments, in order, with nothing between them. The end of one trip never joins the start of another.
2. The counts of the next turns, plus the trips that ended there, equal the route's count, and each says where those cars really went.
3. A division covers the route once, in order. Every piece has enough passages, or else is one segment that's flagged as thin. An estimate's pieces are such a division, counting only timed passages.
4. No division of that kind has fewer pieces.
5. A trip with disconnected segments is refused. A connected trip is accepted while there's room, if it has no times, or has either a blank or a time from 0 to 86,400 seconds for each segment. A refused trip leaves nothing behind, neither segments nor times.
6. A route's times are exactly those of its timed passages, one for each, and each comes from one car driving the whole route, whatever the order in which trips were added. A passage is timed exactly when its trip has a time for each of the passage's segments.
7. An estimate's total is exactly the sum of its pieces' times, each being what that piece gives when asked about alone. A missing time is never treated as zero.
8. A blank costs a trip none of its times elsewhere, before it or after it.
9. A program that leaves nothing blank gets every answer that it got before there were blanks.

## Other rules
- Every count is of passages, even where two of one trip overlap on a loop.
- Each thin segment is a piece of its own, even beside another, and "fewest" applies to the rest of the route.
- Of several divisions with the fewest pieces, the one whose earlier pieces are longest is returned.
- With a minimum of 0 or less, the whole route is one piece, even if nobody drove it.
- A trip is refused for the first of these that applies: a fault in its segments, more or fewer times than segments, its first time that's out of range, and no room. Blanks count toward the number of times and the position.
- A timed trip, with or without blanks, takes the same room as any other, and counts like any other in counts, next turns and divisions.
- A percentile outside 0 to 100 is refused even where there's no timed passage, but a faulty route is reported first.
- The order in which trips were added changes no answer, nor the index's size.
- On a million city trips whose segments each take under four minutes, times add at most three bytes for each timed segment, also with one time in thirty blank. An index with no timed trips pays nothing for times, and one with no blanks pays nothing for blanks.
- A trip whose times are all blank is the same as an untimed one.
- A question about times may take longer the more passages it concerns, including those with a blank, but doesn't search all the trips.
- The owner accepts that going straight on isn't stored, that hubs with thousands of exits are slow, and the costs in README.md for circling shuttles and random walks.
