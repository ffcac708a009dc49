# Dig ticket response collector

Simulated nodes collect utility owners' answers to excavation tickets, over a network that drops, delays and repeats messages, while the nodes crash and restart. A ticket clears only when every listed owner has answered for the current dig boundary.

    stet build
    tmp/main run scenarios/late-answer.txt             # a trace, and then each ticket's status
    tmp/main run scenarios/storm.txt --seed 7 --quiet  # just the status
    tmp/main sweep scenarios/storm.txt --seeds 1000    # totals for seeds 1 to 1000

A file named `-` is standard input. The same scenario and seed always give the same run. The exit code is 0 if every ticket that isn't cancelled is CLEARED with no warning, 1 if some aren't cleared or all are cancelled, 2 for bad input or a scenario that opens no ticket, 3 if output was lost, 4 if the run broke a rule, which would be a bug, and 5 if it would be 0 but for a warning. A closed pipe ends it with 141.

Statuses are as at the run's limit. Without an `end` step that's at least 5 minutes after the last step, by when a short `valid` time has run out.

    T1 r1 (0,0 to 9,9) CLEARED: gas marked; valid until 60.000s
    T2 r1 (0,0 to 9,9) CLEARED: gas marked; valid until 60.000s; renewal r3: waiting for gas (down)
    T3 r2 (0,0 to 9,9) NOT CLEARED: expired at 45.000s; no answer from water, gas
    T4 r1 (0,0 to 9,9) CANCELLED

If owners that a ticket doesn't list have lines that touch its latest boundary, its status line ends with a warning, and so does a sweep, unless it's cancelled. The verdict stays the same, so read the whole line before you dig, or go by the exit code, which is then never 0.

    T1 r1 (0,0 to 30,10) CLEARED: water free; WARNING: unlisted owners have lines here: power, gas

A NOT CLEARED line or a pending renewal adds `; the run was cut off at 305.000s`, with the run's own time limit, if the ticket may only have needed longer. It doesn't if it has expired, or if a `crash` step has left down the collector or an owner that the ticket is waiting for.

## The nodes
- **The collector** (src/collector.stet, src/ticket.stet) gives each redraw or renewal the next revision, with no answers. It asks the owners who haven't answered, and asks again after 1s, 2s, 4s and so on up to every 30s, until the revision expires or the ticket is cancelled. It saves each ticket, counted answer, clearance and cancellation. After a crash it asks again at once about those that are still waiting, which an index finds without visiting the rest.
- **An owner** (src/owner.stet) answers *free* at once if none of its lines touch the boundary. Otherwise it marks them, which takes time, and answers *marked*. It saves each answer before sending it, repeats it when asked again, and reads out a ticket's last one when phoned. A crash loses any unfinished marking.

An answer names the ticket, the revision and the boundary, and counts only if all three are current, the revision hasn't expired and the ticket isn't cancelled. src/hosts.stet gives the nodes their disks, src/cluster.stet joins them, and src/simulation.stet decides what happens when.

## Scenarios
    owner gas marking 4s    # a comment
    owner water
    line gas 20,-50 20,50
    at 0s  network drop 30% repeat 10% delay 10ms..2s
    at 0s  open T1 0,0 10,10 gas water
    at 5s  redraw T1 0,0 30,10
    at 6s  crash collector
    at 9s  restart collector
    at 30s settle

| Line | Meaning |
|-|-|
| `owner NAME [marking TIME]` | Declares an owner, before it's used. Marking takes 5s unless you say otherwise. |
| `line OWNER X,Y X,Y` | A straight buried line between two points. |
| `valid TIME` | Each revision expires this long after the step that requested it, cleared or not. It's at least 1ms, and may be given once, anywhere. Without it nothing expires. |
| `at TIME ACTION` | A step. Steps have to be in order of time. |

| Action | Meaning |
|-|-|
| `open TICKET X,Y X,Y OWNER...` | Opens a ticket for the rectangle with these opposite corners. |
| `redraw TICKET X,Y X,Y [OWNER...]` | Makes a new revision. Any owners that you name who aren't listed yet go after those who are, in the order named. None leaves the list, so to do without an owner, open a new ticket. |
| `renew TICKET` | Makes a new revision with the same boundary and owners, who all answer afresh. Any clearance stands meanwhile, until its own revision expires. |
| `cancel TICKET` | Ends any clearance at once, and the collector stops asking and counting. Owners aren't told. No later step may name the ticket. |
| `phone TICKET OWNER` | The collector rings an owner that an earlier step listed on the ticket, and hears the last answer that it saved for it, if any. That's judged like any other answer, so one from before a redraw or a renewal is ignored. A call takes no time, doesn't use the network and starts no marking. If either node is down, it fails and isn't made again. |
| `crash NODE`, `restart NODE` | A node is `collector` or an owner. It stays down until you restart it, so an owner that you never restart is one who doesn't respond. |
| `network [drop N%] [repeat N%] [delay RANGE]` | Sets how every link behaves. What's left out is 0%, 0% and 10ms. |
| `link OWNER [drop N%] [repeat N%] [delay RANGE]` | The same for one owner's link, both ways. It takes the place of `network` there until `settle`. |
| `crashes every RANGE for RANGE` | Crashes nodes at random, and each restarts by itself. |
| `settle` | Every link goes back to 10ms with no faults, and random crashes stop. |
| `end` | Asks whether you may dig then. It's the run's limit, and what's due at that instant still happens. No step may follow it. Without one, the limit is at least 5 minutes after the last step. |

A TIME is like `250ms`, `1.5s` or `1h30m`, in whole milliseconds up to `365d`. So `3.0000000s` is taken, and `1.0000009s` is refused. A RANGE is a TIME or `TIME..TIME`. Coordinates are whole metres, within a billion of 0. Names are made of letters, digits, `-` and `_`. A `#` starts a comment, but one in the middle of a word is refused.

Every line ends with LF or CR LF. If the last one doesn't, even a comment, the scenario may have been cut short, and is bad input. A cut between two lines can't be noticed.

## What's proved, and what isn't
The numbers are those of the rules in NOTES.md. Three gaps run through all of the proofs:
- **They don't say that a crew did the marking.** An owner that said *marked* at once, or on the strength of old paint, would meet every one of them. That it marks afresh for each revision, and answers only when the crew is done, is only tested.
- **They take the clock and the scenario's words on trust.** Splitting the file into lines, words and comments, reading times, and taking each step at its time are only tested. That the requests reach the nodes as they were read is checked on every run.
- **They don't rule out a panic.**

**This much of each rule is proved,** for any order of requests, deliveries, drops, repeats, phone calls, crashes and restarts, and any number of owners and tickets:
1. A ticket is cleared only if every owner in the excavator's latest request has answered the cleared revision. That revision has the latest boundary, and only renewals have followed it.
2. A redraw or a cancellation ends the clearance at once, even while the collector is down.
3. An answer to an older revision is never counted, and changes no ticket.
4. An owner never answers *free* if any point of one of its lines is in the boundary. It has every line that the scenario declares for it, and never loses one.
5. No request is lost, even one that's waiting for the collector. No saved ticket is lost or goes back a revision, and only a newer revision removes a counted answer. A crash or a restart neither ends a clearance nor brings one back.
6. No ticket can get stuck. Whatever faults came before, its latest revision clears once the nodes are up, their timers go off, and a question and its answer get through for each owner, unless it's cancelled or has expired by then (src/cluster/progress.stet). A restarted collector files every waiting request, and asks again about every latest revision that hasn't cleared, expired or been cancelled. Whenever it asks, it plans to ask again within 30s. This needs the clock never to go back before the collector's last restart, which is checked at every restart.
7. A redraw lists every owner that any earlier request for that ticket did, so by rule 1 they all have to answer it.
8. Unless the ticket is cancelled, its status line ends with a WARNING if an unlisted owner's line touches its latest boundary.
9. No answer is older than the request for its revision. The revision expires the `valid` time after that request, and its clearance ends then.
10. Renewing leaves the clearance, and when that expires, exactly as they were. Nothing ends a clearance but its own expiry, a later revision clearing, a redraw or a cancellation.
11. A cancellation is never undone, and a cancelled ticket is never cleared. The collector neither asks about an expired revision or a cancelled ticket, nor counts their answers.
12. A phone call counts only the last answer that the owner saved for the ticket. It does so if both nodes are up, the answer is for the current revision, that's neither expired nor cancelled, and the owner is still awaited. Otherwise it changes no ticket. It sends no message, changes no owner, and moves no retry of a ticket that's still waiting.
13. An answer that's counted by phone goes on the collector's disk, where rule 5 keeps it. No revision counts two answers from one owner, however they came.
14. For a `run` or a `sweep`, the exit code isn't 0 if an unlisted owner's line touches the latest boundary of a ticket that isn't cancelled. A `run` that would otherwise exit with 0 exits with 5 in just that case. The same is only tested for a `sweep`.
15. No scenario is played unless the last byte that was read is a line break.

**Proved of what goes in and comes out:**
- Each `open`, `redraw`, `renew`, `cancel` and `phone` is read in order, with its ticket and any corners and owners that it names. A `valid` time that's written reaches the nodes.
- `run` makes a status line for every ticket, and passes it on to be printed. If a clearance stands at the run's limit, the line names its revision and says CLEARED. Otherwise it names the latest request, and says CANCELLED if the ticket is, or else NOT CLEARED.
- For a `run` or a `sweep`, the exit code is 0 only if the scenario was played, the audit (below) reported nothing, and every run ended with every uncancelled ticket cleared, of which there's at least one.
- The audit is shown every event of a run, and whatever it reports is the run's verdict.
- `run` hands the simulation the seed that it's given, and a sweep hands it every seed from 1 to N. A sweep's totals leave out nothing that the audit reported, and no run that left a ticket uncleared.

**Checked on every run,** by the audit (src/audit.stet), which keeps its own books and has its own geometry:
- The requests that reach the nodes are the scenario's, all of them and in order. So an audit that's shown nothing fails.
- An owner says *marked* if one of its lines in the scenario touches the boundary, and otherwise *free*. Only the first half of that is proved (rule 4).
- Each counted answer and announced clearance is for the latest request, and the clearance at the end is the one that was last announced, unless that has expired or the ticket was since redrawn or cancelled.
- Nothing is asked or counted after an expiry or a cancellation, and no answer is counted twice.
- No clearance is announced until everyone who was ever listed on the ticket has answered that request.
- No ticket or renewal is left waiting while its owners and the collector are up. This isn't checked if a `network`, `link` or `crashes` step has no `settle` after it, or if an `end` comes before the usual limit, or the revision expires by that limit.

**Only tested:**
- That the simulation does set off the timers and deliver the messages that rule 6 needs, and so how soon a ticket clears. In generated scenarios of up to 8 owners and 12 tickets, that has to be within 30s, one marking and one round trip of the network settling with its nodes up, unless it expires first.
- That each *marked* answer follows a full marking time for that very revision, and that a crash loses unfinished marking. Rule 9 needs this for the paint to be as fresh as the answer, and rule 12 for the answer to be really found. The audit doesn't check it.
- Rule 16, that finished tickets, old revisions and buried lines don't slow down a run with crashes (test/crashes.sh), and the order in which a restarted collector takes the tickets.
- That each `phone` step makes its call, once and at its time.
- Reading the command line and the file, that a good scenario is accepted and a bad one refused, that nothing expires without `valid`, the order of a ticket's owners, that it lists none who weren't named, and reading times and faults.
- The simulated clock and faults, that the seed decides those faults, the run's limit, and that the audit knows a broken rule when it sees one.
- The trace, the sweep's summary and warnings, the words of a status line after its verdict, including the names in a warning and whether the run was cut off, and writing any of them to standard output. In generated runs, a plain model (src/lifetime.tests) checks the statuses, each EXPIRE and WITHDRAWS, what comes of each phone call, and why an answer is ignored.
