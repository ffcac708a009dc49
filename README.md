# Dig ticket response collector

Before anyone digs, the owners of buried pipes and cables have to say whether their lines are in the way. The excavator asks them with a *dig ticket*, which gives the dig's boundary and lists those owners. A *collector* sends the ticket out, and each owner answers that the area is *free* of its lines, or that it has *marked* them. The ticket is *cleared* when they have all answered. Redrawing or renewing it makes a new *revision*, which they all have to answer again.

This program simulates the collector and the owners, over a network that drops, delays and repeats messages, while they crash and restart. You write a scenario, and it tells you whether you may dig.

## A first run
This is scenarios/first-dig.txt:

    # A gas main runs through the dig, and the water company has nothing there.
    owner gas marking 500ms
    owner water
    line gas 5,-50 5,50
    at 0s open T1 0,0 9,9 gas water

Build the program, and play it:

    stet build
    tmp/main run scenarios/first-dig.txt

It prints a trace, and then each ticket's status. `r1` means revision 1.

       0.000s  collector  files T1 r1 (0,0 to 9,9) for gas, water
       0.000s  collector  asks gas about T1 r1
       0.000s  collector  asks water about T1 r1
       0.010s  gas        starts marking for T1 r1
       0.010s  water      finds T1 r1 free
       0.010s  water      sends T1 r1 free
       0.020s  collector  counts T1 r1 free from water
       0.510s  gas        finds T1 r1 marked
       0.510s  gas        sends T1 r1 marked
       0.520s  collector  counts T1 r1 marked from gas
       0.520s  collector  CLEARS T1 r1

    T1 r1 (0,0 to 9,9) CLEARED: gas marked, water free

## Commands
| Command | What it does |
|-|-|
| `run FILE [--seed N] [--quiet]` | Plays the scenario once. The seed, which is 1 unless you give another, decides every random fault, so the same seed always gives the same run. `--quiet` or `-q` leaves out the trace. |
| `sweep FILE [--seeds N]` | Plays it with seeds 1 to N, or 1 to 1000, and prints totals. |

A file named `-` is standard input. To see some faults, try scenarios/late-answer.txt and scenarios/storm.txt.

## Exit codes
| Code | Meaning |
|-|-|
| 0 | Every ticket that isn't cancelled is cleared, with no warning. In a sweep, that's so in every run. |
| 1 | Some ticket isn't cleared, or all are cancelled. |
| 2 | The command line or the scenario is bad, or the scenario opens no ticket. |
| 3 | Output was lost. |
| 4 | A run broke one of the rules that it's checked against, which would be a bug. |
| 5 | It would be 0, but there's a warning. |
| 141 | The output's pipe was closed. |

## Reading a status
A status says how things stand at the run's time limit. Without an `end` step, that's at least 5 minutes after the last step, by when a short `valid` time has run out. If a ticket may only have needed longer, its line says that the run was cut off.

    T1 r1 (0,0 to 9,9) CLEARED: gas marked; valid until 60.000s; renewal r3: waiting for gas (down)
    T2 r2 (0,0 to 9,9) NOT CLEARED: expired at 45.000s; no answer from water, gas
    T3 r1 (0,0 to 9,9) CANCELLED
    T4 r1 (0,0 to 30,10) CLEARED: water free; WARNING: unlisted owners have lines here: power, gas

A ticket gets a warning if owners that it doesn't list have lines that touch its latest boundary, unless it's cancelled. A sweep ends with the same warnings. **A ticket with a warning can still say CLEARED,** so read the whole line before you dig, or go by the exit code.

## Writing a scenario
A scenario declares the owners and their buried lines, and then lists the steps that happen. Each line has one of these forms.

| Line | Meaning |
|-|-|
| `owner NAME [marking TIME]` | Declares an owner, before it's used. Marking takes 5s unless you say otherwise. |
| `line OWNER X,Y X,Y` | A straight buried line between two points. |
| `valid TIME` | Each revision expires this long after the step that requested it, cleared or not. It's at least 1ms, and may be given once, anywhere. Without it nothing expires. |
| `at TIME ACTION` | A step. Steps have to be in order of time. |

| Action | Meaning |
|-|-|
| `open TICKET X,Y X,Y OWNER...` | Opens a ticket for the rectangle with these opposite corners. |
| `redraw TICKET X,Y X,Y [OWNER...]` | Makes a new revision. Any owners that you name who aren't listed yet go after those who are, in the order named. None leaves the list, so to do without an owner, open a new ticket. |
| `renew TICKET` | Makes a new revision with the same boundary and owners, who all answer afresh. Any clearance stands meanwhile, until its own revision expires. |
| `cancel TICKET` | Ends any clearance at once, and the collector stops asking and counting. Owners aren't told. No later step may name the ticket. |
| `phone TICKET OWNER` | The collector rings an owner that an earlier step listed on the ticket, and hears the last answer that it saved for it, if any. That's judged like any other answer, so one from before a redraw or a renewal is ignored. A call takes no time, doesn't use the network and starts no marking. If either node is down, it fails and isn't made again. |
| `crash NODE`, `restart NODE` | A node is `collector` or an owner. It stays down until you restart it, so an owner that you never restart is one who doesn't respond. |
| `network [drop N%] [repeat N%] [delay RANGE]` | Sets how every link behaves. What's left out is 0%, 0% and 10ms. |
| `link OWNER [drop N%] [repeat N%] [delay RANGE]` | The same for one owner's link, both ways. It takes the place of `network` there until `settle`. |
| `crashes every RANGE for RANGE` | Crashes nodes at random, and each restarts by itself. |
| `settle` | Every link goes back to 10ms with no faults, and random crashes stop. |
| `end` | Asks whether you may dig then. It's the run's limit, and what's due at that instant still happens. No step may follow it. Without one, the limit is at least 5 minutes after the last step. |

A TIME is like `250ms`, `1.5s` or `1h30m`, in whole milliseconds up to `365d`. So `3.0000000s` is taken, and `1.0000009s` is refused. A RANGE is a TIME or `TIME..TIME`. Coordinates are whole metres, within a billion of 0. Names are made of letters, digits, `-` and `_`. A `#` starts a comment, but one in the middle of a word is refused.

Every line ends with LF or CR LF. If the last one doesn't, even a comment, the scenario may have been cut short, and is bad input. A cut between two lines can't be noticed.

## What's proved, and what's only tested
`stet prove --thorough` checks the proofs, and `stet test --thorough --scripts` runs the tests.

**These are proved,** for any number of owners and tickets, and any order of requests, deliveries, drops, repeats, phone calls, crashes and restarts. The proofs take the clock and the scenario's words on trust, and don't rule out a panic.
- A ticket is cleared only if every owner that it lists has answered the cleared revision. That revision has the latest boundary, and only renewals have followed it. A redraw keeps every owner who was listed before.
- A redraw or a cancellation ends a clearance at once, even while the collector is down. A clearance ends when its revision expires, and renewing doesn't change when that is.
- An answer never counts if it's for an older revision, an expired one or a cancelled ticket, or if that owner has been counted for the revision already. A phone call can count only the last answer that the owner saved.
- An owner never answers *free* if one of its lines in the scenario touches the boundary.
- A crash loses no request or counted answer, and neither ends a clearance nor brings one back.
- No ticket can get stuck. Unless it expires or is cancelled, it clears once the nodes are up, their timers go off, and a question and its answer get through for each owner. This needs the clock not to go back, which is checked at each restart.
- `run` makes a status line for every ticket, which says CLEARED just if a clearance stands, and ends with a warning if one is due.
- `run` and `sweep` exit with 0 only if every run cleared every uncancelled ticket, needed no warning and passed the audit. A scenario that doesn't end with a line break is never played.

**These are checked on every run,** by an audit that keeps its own books and has its own geometry:
- The requests that reach the nodes are the scenario's, all of them and in order.
- An owner says *marked* just if one of its lines touches the boundary.
- Each answer that's counted and each clearance that's announced is for the latest request, and the clearances at the end agree with those that were announced.
- No ticket is left waiting while its nodes are up. This isn't checked if the faults never settle, an `end` cuts the run short, or the revision expires.

**The rest is only tested,** which includes these:
- A crew really marks, afresh for each revision, before its owner answers *marked*. An owner that relied on old paint would pass every proof, and the audit too.
- The simulation takes each step at its time, sets off the timers, delivers the messages, and draws its faults from the seed.
- A ticket clears within 30s, one marking and one round trip of the network settling with its nodes up, unless it expires first.
- The command line and the scenario's words and times are read rightly, and bad ones are refused.
- The trace, a sweep's summary, the names in a warning and the words after a verdict are right, and reach standard output.
- The audit knows a broken rule when it sees one.
- Finished tickets, old revisions and big maps don't make crashes slow.

## Finding your way in the code
| Where | What it has |
|-|-|
| src/collector.stet, src/ticket.stet, src/owner.stet | The rules that each node follows. src/hosts.stet gives the nodes their disks. |
| src/cluster.stet, src/cluster/ | The excavator, the nodes and the messages between them, with most of the proofs. |
| src/scenario.stet, src/scenario/ | What a scenario is, and how it's read. |
| src/simulation.stet, src/audit.stet | The clock and the faults, and the audit. |
| src/report.stet, src/warning.stet | What's printed. |
| src/end_to_end/, test/ | Tests of the whole command, by subject, and scripts for the largest inputs. |

NOTES.md lists the rules that a change has to keep.
