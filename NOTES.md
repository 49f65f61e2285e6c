# Notes

## Open questions
There are none.

## Rules that must always hold
1. A route's count is exactly the number of times that trips drove all of its segments, in order, with nothing between them. The end of one trip never joins the start of another.
2. The counts of the next turns, plus the trips that ended there, equal the route's count, and each says where those cars really went.
3. A division covers the route once, in order. Every piece has enough passages, or else is one segment that's flagged as thin, and no division of that kind has fewer pieces. An estimate's pieces are such a division, counting only timed passages.
4. A trip with disconnected segments is refused. A connected trip is accepted while there's room, if it has no times, or has either a blank or a time from 0 to 86,400 seconds for each segment. A refused trip leaves nothing behind, neither segments nor times.
5. A route's times are exactly those of its timed passages, one for each, and each comes from one car driving the whole route. A passage is timed exactly when its trip has a time for each of the passage's segments, whatever it leaves blank elsewhere.
6. An estimate's total is exactly the sum of its pieces' times, each being what that piece gives when asked about alone. A missing time is never treated as zero.
7. On a million timed trips whose segments each take under four minutes, times add at most three bytes a segment, blank or not, if the trips average at least five segments and make at most three turns for every eight segments. A step from one segment to the next is a turn unless it's both the commonest way out of the first and the commonest way into the second. It's also a turn if it crosses a cut. A chain of commonest ways is cut after every 128 segments, and a ring of them is first cut just before its lowest-numbered segment.
8. The reported size is the memory that the index's data takes.
9. The order in which trips were added changes no answer, nor the index's size.

## Other rules
- Two passages of one trip both count even where they overlap on a loop.
- Thin segments that are side by side are still a piece each.
- Of several divisions with the fewest pieces, the one whose earlier pieces are longest is returned.
- With a minimum of 0 or less, the whole route is one piece, even if nobody drove it.
- A percentile outside 0 to 100 is refused even where there's no timed passage.
- An index with no timed trips pays nothing for times, and a blank takes no more memory than a time.
- A question about times may take longer the more passages it concerns, including those with a blank, but doesn't search all the trips.
- The owner accepts that going straight on isn't stored, that hubs with thousands of exits are slow, what circling shuttles and random walks cost, and the four effects of blanks. The owner also accepts that quiet roads have more turns by the traffic than by the map, so that drivers who turned at three junctions in eight took 3.07 bytes a segment on 13 million roads.
