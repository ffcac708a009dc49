# Reviews

## 2027-01-06, of 904e8fc
I found no wrong answer, lost data or panic, and one slow case.

### Bug: crashes make a long scenario with many tickets take minutes
This is a year of 30,000 tickets and five owners, in which some node crashes for a minute every hour:

    awk 'BEGIN { for (o = 0; o < 5; o++) print "owner o" o
      print "at 0s crashes every 1h for 1m"
      for (t = 0; t < 30000; t++) print "at " t * 1000 "s open T" t " 0,0 9,9 o0 o1 o2 o3 o4" }' > year
    time tmp/main sweep year --seeds 1

- **Right:** a few seconds. Hardly more than one ticket is waiting at any time, and the crashes add under 4% to the messages. It takes 1.3 s without the `crashes` line, and the same 8,333 crashes take 0.01 s with one ticket.
- **Seen:** the right totals, after 161 s. `run --quiet` is as slow.
- With the crashes of scenarios/storm.txt (`every 2s..10s for 500ms..6s`) and a ticket every 60s, 1,000 tickets took 3 s, 2,000 took 18 s and 4,000 took 89 s. I stopped 10,000 after 450 s. With no crashes, those take 0.5 s.

### For the owner to decide
- **Should a dig across an unlisted gas main exit with 0?** With `line gas 5,-5 5,50`, `open T1 0,0 9,9 water` gives `CLEARED: water free; WARNING: …` and exit code 0, as you asked. A script that goes by the exit code would dig. So it would after the typo `water# gas`, where gas becomes a comment.
- **Should a scenario that was cut short be noticed?** With `line gas 0,5 50,5`, a last line `at 1m redraw T1 0,0 30,10` that has lost its final `0` gives `T1 r2 (0,0 to 30,1) CLEARED: gas free` and exit code 0. Neither a final line break nor an `end` is required.
- **Should `valid` need an `end`?** Without one, unrelated lines move the run's limit, and so change the verdict. `valid 6m`, `owner gas`, `at 0s open T1 0,0 9,9 gas` is CLEARED. Add `at 1m phone T1 gas`, or an unused `owner power marking 1m`, and it's `NOT CLEARED: expired at 360.000s`. That follows NOTES.md, and errs on the safe side.
- **Should it be proved that a crew really marks?** In a scratch copy, I had owners answer *marked* at once for every revision after the first, with no crew. All 222 claims still proved, and the audit has no rule about it. The program does mark afresh, and tests check that. README.md now says that it's only tested.

### What I tried
- 20,000 generated scenarios against a model of my own, with every kind of step but `crashes`, many ties, no delay or marking time, and coordinates of a billion. Their faults were all or nothing. The traces, statuses and exit codes agree, once the model orders repeated messages as the program does.
- 3,000 scenarios with random faults and crashes, for 30 seeds each. None broke a rule. For 150 of them, the sweep's counts match those of the 30 traces.
- Odd times, names and comments, a byte order mark, control characters, the same text twice, lines after `end`, bad `phone` steps and options, a link, a folder, closed input, full or closed output, and the program piped into itself.
- Other large inputs. 100,000 redraws take 2 s. These are slower, but I don't count them as bugs: 10,000 tickets over 100,000 lines take 41 s, one ticket with 3,000 owners takes 12 s, and 100 tickets whose owner is down for a year take 87 s, for 100 million retries.

## 2027-01-06, of ffa3350
This second review looked where the first didn't. I found no wrong answer, lost data or panic, and another slow case.

### Bug: crashes make a sweep of one ticket take minutes if an owner has many lines
This is like the slow case above, but needs neither many tickets nor a long run, so try both after a fix. It's one ticket, a gas map of 100,000 lines, and two hours of the crashes in scenarios/storm.txt:

    awk 'BEGIN { print "owner gas\nat 0s open T1 0,0 9,9 gas"
      for (x = 100; x < 100100; x++) print "line gas " x ",0 " x ",9"
      print "at 0s crashes every 2s..10s for 500ms..6s\nat 2h end" }' > map
    time tmp/main sweep map

- **Right:** about 3 s. The ticket clears at 0.020s, before the first crash, and nothing is asked after that. It takes 2.0 s without the `crashes` line, and the same 1,097,409 crashes take 0.4 s without the buried lines.
- **Seen:** the right totals, after 154 s. With `at 28d end`, a single `run --quiet` takes 43 s, against 0.04 s with no crashes and 0.1 s with no lines.
- One ticket with no lines is slow too, if it has many revisions. Renewed every 12h for a year of those crashes, it takes 31 s, against 1.6 s with only the last renewal.

### For the owner to decide
Each of these follows README.md or NOTES.md, and errs on the safe side.
- **Should a second renewal throw away the marking for the first?** Take `valid 28d`, `owner gas marking 2d`, `line gas 5,-5 5,50`, `at 0s open T1 0,0 9,9 gas`, `at 25d renew T1` and `at 28d end`. That's CLEARED until day 53. Add `at 26d12h renew T1`, and the crew starts again, so it's `NOT CLEARED: waiting for gas`, and work stops. A ticket that keeps being renewed more often than its marking takes never clears, even with no faults.
- **Should a short crash undo days of marking?** With that owner and line, no `valid` and no renewals, put `at 0s crashes every 6h for 1s` before the `open`. Only 20 of 100 seeds clear in the 28 days, though the nodes are down for under two minutes in all.
- **Should `settle` restart a node that's down by chance?** `owner gas`, `at 0s crashes every 1s for 30d`, `at 2s settle`, `at 2s open T1 0,0 9,9 gas` and `at 1d end` give `NOT CLEARED: waiting for gas (down)`, a day after the network settled.

### What I tried
- 20,000 generated scenarios with partial drops and repeats, ranges of delay and random crashes, which the first review left to the program's own audit. A checker of my own followed their 2.7 million lines of trace, and agrees with every verdict and exit code. It also checked things that the audit doesn't:
  - All 34,513 *marked* answers follow a full, unbroken marking time for their own revision.
  - All 55,553 `phone` steps happen once and on time, and those that connect pass on the last saved answer, if there is one.
  - Retries keep to their schedule, answers arrive within their link's delay, and each ignored answer has the right reason.
  - Every live ticket clears within 30s, one marking and one round trip of the network settling with its nodes up.
- 6,000 stormy scenarios against the builds from before phone calls (9231397) and before expiry (722f2d0). Those that don't use the new steps print what they did before, for `run` and `sweep`.
- The rates of drops, repeats, delays, crashes and downtimes, over as many as 10 million seeds. They're what the scenario asks for.
- Signals while it reads, sweeps or waits to write, pipes that are non-blocking or stall for 70 s, a named pipe, a terminal that hangs up, a file name that isn't UTF-8, and extreme seeds. None gave a verdict on part of a scenario.
- Times in other notations. `1w`, `1y` and `PT1M` are read rightly, and `1M`, `1m15d` and `1,000s` are refused. `1.0000009s` is taken as 1s though it isn't whole milliseconds, and an owner may be named `network` or `excavator`, as the trace's own speakers are. I count neither as a bug.
- Other large inputs. A million lines or calls take under a second, and 3 million seeds take 10 s. A million tickets take 8 s and 2.9 GB. A sweep of one ticket through 28 days of storm.txt's crashes takes 136 s, but it has 356 million crashes to count.
