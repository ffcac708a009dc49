# Notes

## Rules that must always hold
1. My ticket is cleared only when every owner that I've ever listed on it has answered for the boundary that I'm about to dig.
2. When I redraw the boundary, even back to an earlier one, any earlier clearance is gone, and every owner has to answer again.
3. A late answer to an older revision never counts, and never replaces a newer answer.
4. I'm never told that the area is free of an owner's lines when one of them runs through it.
5. A crash loses no ticket, redraw, renewal, cancellation or counted answer, and never brings back a clearance that was withdrawn.
6. Once the network settles, my ticket's latest revision clears if its owners respond, even if the collector has crashed, unless it expires or I cancel first.
7. While an unlisted owner's line touches the latest boundary of a ticket that isn't cancelled, its status line has a warning, and the exit code is never 0.
8. I'm never told CLEARED on an answer that's older than the `valid` time, and no expired revision or cancelled ticket is ever cleared again.
9. A clearance stands until its own revision expires, a later one clears, or I redraw or cancel. Renewing never shortens or lengthens it, and nor does the collector being down.
10. A call only ever passes on an answer that the owner has really found and saved, and an answer is counted once, however it comes.
11. I never get a verdict on a scenario that stops in the middle of a line.
12. Tickets that are done with, old revisions and buried lines don't make a crash and its restart slower.

## Other rules
### The collector and the owners
- The collector asks the owners who haven't answered, and asks again after 1s, 2s, 4s and so on up to every 30s, until the revision expires or the ticket is cancelled. After a restart, it asks at once.
- A request or a cancellation that's made while the collector is down waits with the excavator, but any clearance that it ends is gone already, and its `valid` time is running. It's filed the moment that the collector restarts, before any answer is heard, and even if it has expired. The collector takes the tickets in the order opened, and each one's requests in the order made.
- An owner answers *free* at once, and *marked* after its marking time. It repeats a saved answer when it's asked again. A crash loses any unfinished marking.
- A boundary includes its edges, so a line that only grazes it is marked.
- Owners aren't told of an expiry or a cancellation, so they finish marking.

### The simulation
- At the same instant, expiries come first, in the order requested, and then the scenario's steps, in the order written.
- Without an `end`, the run's limit is the last step plus 5 minutes, the longest marking time, and three times the longest delay or random downtime of any `network`, `link` or `crashes` step.
- A crash falls between a node's steps, and never damages its disk. A crash within a step would look like a lost message, since a node saves before it sends.
- Restarting a node that's up does nothing, and nor does a random crash that picks one that's down. A `crash` step for a node that's down by chance keeps it down until the scenario restarts it.
- Messages already in flight keep their delay when the network changes or settles, and one that reaches a node that's down is lost.
- A repeat is one extra copy, which is dropped or delayed by its own chance.

### What's printed
- The trace shows an expiry only if that revision's clearance was standing, or it's the latest request of a ticket that isn't cancelled.
- The collector traces WITHDRAWS just before it files the redraw or cancellation that ended a clearance, unless that has expired by then.
- An ignored answer gets the first reason that fits: not the current revision, cancelled, expired, counted already. Only the first is a sweep's late answer, whether it came by phone or over the network.
- A NOT CLEARED line or a pending renewal says that the run was cut off at its limit, unless it has expired, or a `crash` step has left down the collector or an owner that it's waiting for. A request that isn't filed is waiting for all of its owners. A node that's down only by chance doesn't count as left down. This comes last on the line, but before any warning.
- A warning names each owner once, in the order declared. A sweep's warnings come in the order that the tickets were opened.
- A sweep's latest clearance is the last that was announced, even if it later expired or was cancelled.

### Reading a scenario
- Bad input gets the first reason that fits: no line break at the end, bytes that aren't UTF-8, a bad line, no ticket opened. The first gives the last line's number. Empty input isn't cut short: it opens no ticket.
- A ticket with no owners is refused, since it would clear with nobody having looked. So is a line that names an owner twice, though a redraw may name one who is already listed.
- A `phone` step is refused for the first reason that fits: the ticket is unopened or cancelled, the owner is undeclared, the owner isn't listed yet.
- A time's parts may add up to whole milliseconds, as in `0.5ms500us`, but none may leave part of a nanosecond.
- If a `network` or `link` step gives a setting twice, the last one counts.
