# Reviews

## 2027-01-06, of 904e8fc
I found no wrong answer, lost data or panic, and one slow case.

### Bug: crashes make a long scenario with many tickets take minutes
This is a year of 30,000 tickets and five owners, in which some node crashes for a minute every hour:

    awk 'BEGIN { for (o = 0; o < 5; o++) print "owner o" o
      print "at 0s crashes every 1h for 1m"
      for (t = 0; t < 30000; t++) print "at " t * 1000 "s open T" t " 0,0 9,9 o0 o1 o2 o3 o4" }' > year
    time tmp/main sweep year --seeds 1

- **Right:** a few seconds. Hardly more than one ticket is waiting at any time, and the crashes add under 4% to the messages. It takes 1.3 s without the `crashes` line, and the same 8,333 crashes take 0.01 s with one ticket.
- **Seen:** the right totals, after 161 s. `run --quiet` is as slow.
- With the crashes of scenarios/storm.txt (`every 2s..10s for 500ms..6s`) and a ticket every 60s, 1,000 tickets took 3 s, 2,000 took 18 s and 4,000 took 89 s. I stopped 10,000 after 450 s. With no crashes, those take 0.5 s.

### For the owner to decide
- **Should a dig across an unlisted gas main exit with 0?** With `line gas 5,-5 5,50`, `open T1 0,0 9,9 water` gives `CLEARED: water free; WARNING: …` and exit code 0, as you asked. A script that goes by the exit code would dig. So it would after the typo `water# gas`, where gas becomes a comment.
- **Should a scenario that was cut short be noticed?** With `line gas 0,5 50,5`, a last line `at 1m redraw T1 0,0 30,10` that has lost its final `0` gives `T1 r2 (0,0 to 30,1) CLEARED: gas free` and exit code 0. Neither a final line break nor an `end` is required.
- **Should `valid` need an `end`?** Without one, unrelated lines move the run's limit, and so change the verdict. `valid 6m`, `owner gas`, `at 0s open T1 0,0 9,9 gas` is CLEARED. Add `at 1m phone T1 gas`, or an unused `owner power marking 1m`, and it's `NOT CLEARED: expired at 360.000s`. That follows NOTES.md, and errs on the safe side.
- **Should it be proved that a crew really marks?** In a scratch copy, I had owners answer *marked* at once for every revision after the first, with no crew. All 222 claims still proved, and the audit has no rule about it. The program does mark afresh, and tests check that. README.md now says that it's only tested.

### What I tried
- 20,000 generated scenarios against a model of my own, with every kind of step but `crashes`, many ties, no delay or marking time, and coordinates of a billion. Their faults were all or nothing. The traces, statuses and exit codes agree, once the model orders repeated messages as the program does.
- 3,000 scenarios with random faults and crashes, for 30 seeds each. None broke a rule. For 150 of them, the sweep's counts match those of the 30 traces.
- Odd times, names and comments, a byte order mark, control characters, the same text twice, lines after `end`, bad `phone` steps and options, a link, a folder, closed input, full or closed output, and the program piped into itself.
- Other large inputs. 100,000 redraws take 2 s. These are slower, but I don't count them as bugs: 10,000 tickets over 100,000 lines take 41 s, one ticket with 3,000 owners takes 12 s, and 100 tickets whose owner is down for a year take 87 s, for 100 million retries.
