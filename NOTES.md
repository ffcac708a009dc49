# Notes

## Open questions
- **What if the excavator redraws while the collector is down?** The spec doesn't say. The request waits with the excavator, and is filed the moment that the collector restarts, before it hears any answer. Until then the ticket is reported as not cleared.
- **May a ticket list no owners?** It would clear with nobody having looked, so it's refused.
- **Should a ticket be checked against where the lines are?** The excavator chooses the list, so a dig across a gas main is CLEARED, with no warning, if gas isn't listed.
- **What if a scenario opens no ticket?** No status line is printed, and the exit code is 0, since no ticket is left waiting. Empty input does the same, and a sweep of it says that every run cleared, so dig only on a ticket's own CLEARED line. The alternative is to refuse it as bad input.
- **Should a run say that it was cut off?** If the network never settles, the run ends at the time given below, and a ticket that would have cleared later reads NOT CLEARED like any other. The alternative is a line that says so.

## Rules that must always hold
1. My ticket is cleared only when every owner that it lists has answered for the boundary that I'm about to dig.
2. When I redraw the boundary, any earlier clearance is gone, and every owner has to answer again.
3. A late answer to an older revision never counts, and never replaces a newer answer.
4. I'm never told that the area is free of an owner's lines when one of them runs through it.
5. A crash loses no ticket, redraw or counted answer, and never brings back a clearance that was withdrawn.
6. Once the network settles, my ticket clears if its owners respond, even if the collector has crashed.
7. An owner that I've once listed on a ticket has to answer every later revision of it before that clears.

## Other rules
- A boundary includes its edges, so a line that only grazes it is marked.
- Every redraw is a new revision that everyone has to answer, even one back to an earlier boundary.
- A clearance doesn't expire, and still stands while the collector is down.
- A crash falls between a node's steps, and never damages its disk. A crash within a step would look like a lost message, since a node saves before it sends.
- Restarting a node that's up does nothing. Crashing one that's down by chance keeps it down until the scenario restarts it.
- A random crash may pick a node that's already down, and then does nothing.
- Messages already in flight keep their delay when the network changes or settles, and one that reaches a node that's down is lost.
- If a `network` or `link` step gives a setting twice, the last one counts.
- A repeat is one extra copy, which is dropped or delayed by its own chance.
- At the same instant, the scenario's steps come first, in the order written.
- A run ends when nothing is left to happen. At the latest, it ends after the last step plus 5 minutes, the longest marking time, and three times the longest delay or random downtime. A later step makes it longer.
