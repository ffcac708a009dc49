# Notes

## Open questions
None.

## Rules that must always hold
1. My ticket is cleared only when every owner that it lists has answered for the boundary that I'm about to dig.
2. When I redraw the boundary, any earlier clearance is gone, and every owner has to answer again.
3. A late answer to an older revision never counts, and never replaces a newer answer.
4. I'm never told that the area is free of an owner's lines when one of them runs through it.
5. A crash loses no ticket, redraw, renewal, cancellation or counted answer, and never brings back a clearance that was withdrawn.
6. Once the network settles, my ticket's latest revision clears if its owners respond, even if the collector has crashed, unless it expires or I cancel first.
7. An owner that I've once listed on a ticket has to answer every later revision of it before that clears.
8. A status line never says CLEARED without a warning when an unlisted owner's line touches the boundary.
9. I'm never told CLEARED on an answer that's older than the `valid` time.
10. Renewing never shortens or lengthens the clearance that I already have.
11. No expired revision or cancelled ticket is ever cleared again.
12. A call only ever passes on an answer that the owner has really found and saved.
13. An answer that's counted by phone is counted once, and survives a crash of the collector.
14. The exit code is never 0 while an unlisted owner's line touches the latest boundary of a ticket that isn't cancelled.
15. I never get a verdict on a scenario that stops in the middle of a line.
16. Tickets that are done with, old revisions and buried lines don't make a crash and its restart slower.

## Other rules
- A request that's made while the collector is down waits with the excavator, and is filed the moment that the collector restarts, before it hears any answer. The collector takes the tickets in the order opened, and each one's requests in the order made. A waiting redraw or cancellation has already ended any clearance, and a waiting revision's time is already running.
- A ticket with no owners is refused, since it would clear with nobody having looked. So is a line that names an owner twice, though a redraw may name one who is already listed.
- A scenario that opens no ticket is bad input, for both commands. A bad line is reported first.
- A missing line break at the end is reported before any bad line, and before bytes that aren't UTF-8, with the last line's number. Empty input isn't cut short: it opens no ticket.
- If owners that a ticket doesn't list have lines that touch its latest boundary, its status line ends with a warning, unless it's cancelled. That names each of them once, in the order declared. A sweep ends with a line for each such ticket, in the order opened. A warning changes no verdict, and no exit code but 0, which becomes 5.
- A boundary includes its edges, so a line that only grazes it is marked.
- Every redraw is a new revision that everyone has to answer, even one back to an earlier boundary.
- A clearance stands, through renewals and while the collector is down, until its own revision expires, a later one clears, or the ticket is redrawn or cancelled.
- The trace shows an expiry only if that revision's clearance was standing, or it's the latest request of a ticket that isn't cancelled.
- The collector traces WITHDRAWS just before it files the redraw or cancellation that ended a clearance, unless that has expired by then.
- The collector files a waiting revision even if it has expired, but doesn't ask about it. Owners aren't told of an expiry or a cancellation, so they finish marking.
- An ignored answer gets the first reason that fits: not the current revision, cancelled, expired, counted already. Only the first is a sweep's late answer, whether it came by phone or over the network.
- A call never counts an answer that the network's copy wouldn't.
- An owner that's phoned while it's marking a newer revision still reads out the last answer that it saved.
- A `phone` step is refused for the first reason that fits: the ticket is unopened or cancelled, the owner is undeclared, the owner isn't listed yet.
- Any step for a cancelled ticket is bad input, even `open`. So is any step that's written after `end`, even at the same time.
- A sweep's latest clearance is the last that was announced, even if it later expired or was cancelled.
- A crash falls between a node's steps, and never damages its disk. A crash within a step would look like a lost message, since a node saves before it sends.
- Restarting a node that's up does nothing. Crashing one that's down by chance keeps it down until the scenario restarts it.
- A random crash may pick a node that's already down, and then does nothing.
- Messages already in flight keep their delay when the network changes or settles, and one that reaches a node that's down is lost.
- A time's parts may add up to whole milliseconds, as in `0.5ms500us`, but none may leave part of a nanosecond.
- If a `network` or `link` step gives a setting twice, the last one counts.
- A repeat is one extra copy, which is dropped or delayed by its own chance.
- At the same instant, expiries come first, in the order requested, and then the scenario's steps, in the order written.
- Statuses are as at the run's limit, and whatever is due up to and at that instant happens, including expiries. The limit is the time of `end`. Without one, it's the last step plus 5 minutes, the longest marking time, and three times the longest delay or random downtime of any `network`, `link` or `crashes` step. A later step makes it longer.
- A NOT CLEARED line or a pending renewal says that the run was cut off at that limit, unless it has expired, or a `crash` step has left down the collector or an owner that it's waiting for. A request that isn't filed is waiting for all of its owners. A node that's down only by chance doesn't count as left down. This comes last on the line, but before any warning.
