# Notes

## Open questions
- **What if the excavator redraws while the collector is down?** The spec doesn't say. The request waits with the excavator, and is filed the moment that the collector restarts, before it hears any answer. Until then the ticket is reported as not cleared.
- **May a ticket list no owners?** It would clear with nobody having looked, so it's refused.
- **May a redraw change who is listed?** Yes, since a new boundary can reach another owner's area. The excavator chooses the list, and nothing checks it against where the lines really are.

## Rules that must always hold
1. My ticket is cleared only when every owner that it lists has answered for the boundary that I'm about to dig.
2. When I redraw the boundary, any earlier clearance is gone, and every owner has to answer again.
3. A late answer to an older revision never counts, and never replaces a newer answer.
4. I'm never told that the area is free of an owner's lines when one of them runs through it.
5. A crash loses no ticket, redraw or counted answer, and never brings back a clearance that was withdrawn.
6. Once the network settles, my ticket clears if its owners respond, even if the collector has crashed.
