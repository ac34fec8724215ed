# webstop

Stops a paper machine after a sheet break. Sections are stopped upstream first, and independent ones
at the same time. A section that misses its acknowledgment gets one retry, and then the smallest group
that can safely be cut off with it is isolated. If that group's switch fails, webstop raises an alarm
and tries the next smallest. It also raises one if no group is left.

## Running it

    stet build
    python3 demo/plant.py press &    # stand-in devices for ten seconds, with a silent press
    sleep 1; tmp/main demo/mill.json

It prints a timed log as it goes, in which an alarm is a line with `ALARM:` right after its time. (Later
in a line, that may be a device's own words.) Then comes a report, whose last line is the verdict:

    top wire: stopped
    bottom wire: stopped
    press: isolated by press and dryer
    dryer: isolated by press and dryer
    reel: stopped
    SAFE: every section is stopped or isolated

| Exit code | Meaning |
|-|-|
| 0 | The machine is safe |
| 1 | An alarm was raised, even if another group then did the job, or the run was interrupted |
| 2 | The command line or the mill's file is wrong, and no order was sent |
| 3 | SIGINT or SIGTERM interrupted it before the machine was safe |
| 4 | A drill would end safe, or a check found a group for every section |
| 5 | A drill would end in an alarm, or a check found a section with no group |
| 74 | A drill's or a check's output couldn't all be written |

## Interrupting a run
SIGINT or SIGTERM interrupts a real run, which then gives no more orders and prints its report. SIGHUP
doesn't: a run that loses its terminal, or both outputs, goes on to its verdict and exit code.

- If standard output hasn't taken the whole report 5 seconds after an interruption, the whole report is
  printed on standard error, and the exit code is the verdict's. Unwritten log lines are lost.
- Whatever is stalled, the command ends about 10 seconds after the signal at most. A second Ctrl-C ends
  it sooner.
- Until the whole of the mill's file has been read, the signal just ends the command, with no report.
  After that, one that comes before the first order gives the report and exit code 3, and no order is
  sent. A wrong file or lockout still exits with 2.
- Thousands of different addresses delay the first order, and that report too: by about 4 seconds for
  3,000 sections and 3,000 groups with an address each. Twice as many take four times as long. If loading
  is still going on 10 seconds after a signal, that ends the command, with no order and no report.

## Running with a section locked out
`--locked-out SECTION` says that a section is out of service, with its power padlocked off. It can be
repeated, and works in a real run, a drill or a check.

    tmp/main --locked-out "top wire" demo/mill.json

**The lockout is taken on trust.** webstop never contacts that section, and can't tell whether its power
is really off. If it isn't, the section may be left running, and the verdict can still be SAFE.

- The section gets no order, and no power is cut on its account. Its line is always `NAME: locked out`,
  even if a group that holds it is isolated. A real run also logs that before its first order.
- Nothing waits for it, but **what's upstream of it still counts.** With the press locked out, the dryer
  waits for both wires. So does a group that holds the press or the dryer, unless it holds the wires too.
- It counts toward a group's size, and toward the total in a check's last line. It's never counted as
  left running, or as having no group.
- A name that isn't a section, a section that's also `--silent`, and locking out every section are each
  refused with exit code 2.

## Trying a file without stopping the machine
`--drill` plays one shutdown on paper, by the real rules, and without waiting. `--silent SECTION` makes
that controller never answer, and `--dead GROUP` that switch. Both can be repeated. Every other device
confirms its first order just as its timeout ends. Times are in ms from the start.

    $ tmp/main --drill --silent press demo/mill.json
    DRILL: no device is contacted
    0 STOP top wire
    0 STOP bottom wire
    500 STOP press
    1000 STOP press
    1500 ISOLATE press and dryer
    2500 STOP reel

    top wire: stopped
    bottom wire: stopped
    press: isolated by press and dryer
    dryer: isolated by press and dryer
    reel: stopped
    DRILL: would end safe at 3000 ms

`--check` drills each section as the only silent one. It gives the group that's cut and when that drill
ends, and then the same for a second drill in which that group's switch is dead too. If there's no
group, it counts the sections that are left running, including the silent one.

    $ tmp/main --check demo/mill.json
    CHECK: no device is contacted
    no fault: 2300 ms
    top wire: cuts wet end, 3300 ms; no backup
    bottom wire: cuts wet end, 3300 ms; no backup
    press: cuts press and dryer, 3000 ms; backup wet end, 4800 ms
    dryer: cuts press and dryer, 4100 ms; no backup
    reel: no group, 1 left running
    CHECK: 1 of 5 sections have no group

- **Addresses aren't tried.** A wrong one, or a device that's down, only shows in a real run.
- **Other timings may cut other groups, or take longer.** A drill's time isn't the worst case.
- The limit on a time is 1,152,921,504,606,846 ms, or about 36,000 years. A drill that would go on past
  that is refused with exit code 2, and so is a check that needs such a drill.

## The mill's file
[demo/mill.json](demo/mill.json) is an example. Every field is required.
- A section has a `name`, the sections that it's directly `fed_by`, the HOST:PORT of its `controller`,
  and `timeout_ms`, which is how long each of its two orders has.
- A group has a `name`, its `sections`, the HOST:PORT of its `switch`, and `timeout_ms`. It qualifies
  for isolation once each section that feeds it from outside, directly or through locked-out sections,
  is stopped, isolated or locked out. It no longer qualifies once it has failed, which means that its
  switch's timeout has run out. The smallest has the fewest sections, and a tie goes to the one that's
  listed first.

## Messages
Each order opens a TCP connection and sends one line. The device answers with one line on that
connection once the job is done. Lines end in LF, and a reply may end in CR LF.

| To | Order | Reply |
|-|-|-|
| A controller | `STOP name` | `STOPPED name` |
| A switch | `ISOLATE name` | `ISOLATED name` |

Only a connection's first line is its reply. Any other reply, an unfinished line or a failed connection
is logged, and counts as a miss when the timeout ends. The first connection stays open during the retry,
and a reply on either counts, so a controller has to accept two at once. **A device that serves several
sections must accept their connections at once,** or a silent one can get the others' power cut.
webstop hangs up, with a TCP reset, as soon as a reply could no longer count.
Nothing is authenticated, so this is for a trusted control network.

Each connection takes one of the process's open files (`ulimit -n`). An order that finds none free goes
out once one is. Its timer runs meanwhile, and if that ends first, the order is a miss and is never sent.
When open files run out, a warning on standard error says so. It may have a hint that's meant for a
programmer, but the shutdown goes on, and the orders wait their turn.

## What's proved
**The mill's file** (src/mill.stet):
- If the file is accepted, webstop works on exactly its sections and groups, each with its own name,
  feeders or members, address and timeout.
- A section is locked out if `--locked-out` names it, and never otherwise.

**The decisions** (src/sequencer.stet, src/outlook.stet), on any machine and for any sequence of replies
and timeouts:
- A section is told to stop only when everything upstream, however far, is confirmed stopped or
  isolated, or is locked out. That includes what's upstream of a locked-out section. Only a reply
  confirms a section, and only the sections that it speaks for.
- A locked-out section gets no stop order, and no group is ordered for it. Nothing waits for it, though
  sections and groups still wait for what feeds it. It stays locked out however the run ends.
- A section that misses its first order gets one retry, unless it's confirmed before that goes out.
  There is never a third order.
- A group is isolated only for a section that timed out twice. Whether it's that section's first or a
  later one, it's the smallest that holds the section and qualifies at that moment.
- After the second timeout, that section's reply changes nothing.
- A switch gets at most one order. If that times out, its group has failed for good, whatever it
  replies later, and each section that was relying on it needs another. Nothing else makes a section
  choose again.
- There's an alarm exactly when an isolation has timed out or a silent section has been given up on,
  and it's never lifted. No group qualifies for such a section, then or at any later time.
- The verdict is safe only if every section is stopped, isolated or locked out, and there has been no
  alarm.

**A real run** (src/shutdown.stet, src/devices.stet, src/main.stet):
- Every order that the decisions call for is queued for sending before webstop waits for any reply,
  even after an alarm. No other order is queued.
- A silent section isn't left without an isolation under way while a group that holds it qualifies,
  unless the run is interrupted.
- A queued order is sent at most once, as the right line, and only to its own device's address, even
  if it had to wait for an open file. Nothing else uses the network.
- An order is confirmed only by the exact reply, read after it was sent. It's missed only once its
  device's timeout has ended. Each such reply and timeout is passed to the decisions through a queue,
  and those still in it at an interruption count too.
- webstop never decides to hang up on an order whose reply or timeout would still count.
- It looks for an interruption after each wait, and queues no order once it has seen one.
- The command runs at most one shutdown. If that ends without an interruption, it ends safe or in an
  alarm. The exit code is its verdict.

**Drills and checks** (src/main.stet, src/trial.stet, src/check.stet, src/cover.stet):
- A command line that's refused, or has the option `--drill`, `--check`, `--silent` or `--dead`, starts
  no real run, and so contacts no device.
- A drill or a check never exits with 0 or 1. It exits with 4 or 5 only once all its text is written.
- A drill makes its decisions with the same code as a real run, so all that's proved of those holds in it.
- If the check finds a group for a section, a real run with the same lockouts ends safe whatever its
  timings, so long as no other section goes silent, no switch fails and it isn't interrupted.

**Where the proofs stop:**
- **What's printed is only tested.** That includes the log's alarms, each section's line, and that the
  report is printed and words its verdict rightly. For a proved verdict, go by a real run's exit code.
- They start from the file and the command line as parsed, and don't say which of those are accepted.
- They don't show that a queue hands over each item once, that a timer lasts its time, or that a signal
  is noticed. Those jobs are done by Stet's library, through a few short functions in src/shutdown.stet.
  Nor do they cover the hanging up itself or the line for open files (src/calls.stet), or rule out a
  crash.

## What's checked at run time
That each section is numbered after all that feeds it, and that there's a device for each section and
group. Both are checked once, before any order is sent.

## What's only tested
- That "no group qualifies" is raised as soon as it's clear, and not just by the end of the run. A
  separate referee predicts each alarm and status on random machines, after failed isolations too.
- That a queued order goes out at once, or as soon as an open file is free, so that no section otherwise
  waits for one that it doesn't depend on.
- That an order which waited for a file is never sent after its timeout, after an interruption, or once
  its reply would no longer count.
- That losing the terminal or the output never stops a shutdown.
- That an interrupted run reports on one output or the other, and ends in time, even during loading.
- That an order's timer runs for the right time, and that every run ends.
- That a connection closes just when its reply stops counting, and before the next order needs the room.
- That an order which is queued or still connecting when a signal comes is never sent.
- Reading the mill's file, and refusing a wrong file or lockout.
- The log and the report.

For all but the first, the whole command runs against a simulated plant. That includes lost replies,
dead switches and races, and random mills in which each device has its own port and timeout, with and
without lockouts. The built program is also run on real sockets: with 3,000 sections, with many of them
waiting for large groups or locked out, with hundreds of dead switches, with few open files allowed, with
signals, with a terminal that hangs up, and with each pair of working, stalled and broken outputs.

Of drills and checks, these are only tested:
- That a drill has the orders, times and states of a real run with the same timings. On random mills,
  it's compared with the whole command against the simulated plant. Where things happen at the same
  instant, which is a race in a real run, it's compared with the referee.
- That the check says "no group" only if a real run would end in an alarm, and which groups it names.
- Their wording and counts, their choice between exit codes 4 and 5, and their refusals. That includes `--help`
  beside one of their options, which would otherwise exit with 0.

The built program also checks chains of 200 sections with 200 groups, and drills one of 3,000.
