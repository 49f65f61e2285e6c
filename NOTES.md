# Notes

## Open questions
- **Does a trip that drives a route twice count twice?** SPEC.md speaks of both trips and passages. Here every count is of passages, so it does, even where the two overlap on a loop. Next-turn counts wouldn't add up to the total otherwise, since one trip can leave the route in two ways.
- **What becomes of a thinly traveled segment in a division?** No piece that holds it can have enough passages. Here each one is a flagged piece of its own, even beside another, and "fewest" applies to the rest of the route.
- **Is going straight on a turn that has to be stored?** SPEC.md has each segment store its turns as runs, and a route narrow one range per turn. Here a segment stores the runs of the cars that left its street or ended, and those that went straight on are the rest. The range is narrowed only where a route leaves a street. Every answer is the same either way, and `next_turns` lists going straight on like any other turn.
- **Can one segment lead to thousands of others, as a made-up depot or hub might?** SPEC.md speaks of streets, so the index is built for junctions with a few exits. Answers at a hub are right, but a question there can take time in proportion to its exits (README.md has the figures). Avoiding that would take a second form of record for such segments, with the runs in order of car and not by exit.

## Rules that must always hold
1. A route's count is exactly the number of times that trips drove all of its segments, in order, with nothing between them. The end of one trip never joins the start of another.
2. The counts of the next turns, plus the trips that ended there, equal the route's count, and each says where those cars really went.
3. A division covers the route once, in order. Every piece has enough passages, or else is one segment that's flagged as thin.
4. No division of that kind has fewer pieces.
5. A trip with disconnected segments is refused, and leaves nothing in the index. A connected trip is accepted while there's room.

## Other rules
- Of several divisions with the fewest pieces, the one whose earlier pieces are longest is returned.
- With a minimum of 0 or less, the whole route is one piece, even if nobody drove it.
- A trip that has a fault and also doesn't fit is refused for its fault, and not as `Full`.
- The order in which trips were added changes no answer, nor the index's size.
