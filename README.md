# webstop

webstop is a command that stops a paper machine after its sheet breaks.

A paper machine pulls one continuous sheet, called the web, through a series of powered **sections**. A
section mustn't be stopped while anything **upstream** of it, meaning anything that feeds it, is still
running. So webstop sends a stop order to each section's **controller** in turn, and waits for it to
confirm. Sections that don't depend on each other are stopped at the same time.

A section that doesn't confirm in time gets one retry. If it misses that too, it's **silent**, and has to
be **isolated**, which means cut off from power. The mill lists **groups** of sections that can safely be
isolated together, and each group has a **switch** that does that. webstop isolates the smallest group
that holds the silent section and isn't fed by anything that's still running. If that group's switch
doesn't confirm in time, webstop raises an alarm and tries the next smallest. It also raises an alarm if
no group is left. After an alarm, it never reports the machine safe.

## Running a shutdown
Run these commands from the top of the project. They build webstop as `tmp/main`, start stand-in devices
that last for ten seconds, and stop a small machine whose press is silent.

    stet build
    python3 demo/plant.py press &
    sleep 1; tmp/main demo/mill.json

webstop prints a log as it goes, with the time at the start of each line. An alarm is a line that has
`ALARM:` right after its time. (Later in a line, that may be a device's own words.) After the log comes a
report, which gives each section's state, upstream first, and ends with the verdict:

    top wire: stopped
    bottom wire: stopped
    press: isolated by press and dryer
    dryer: isolated by press and dryer
    reel: stopped
    SAFE: every section is stopped or isolated

The exit code gives the verdict too. The last three codes are for drills and checks, which are
[ways to try a file](#trying-a-file-without-stopping-the-machine) without a real run.

| Exit code | Meaning |
|-|-|
| 0 | The machine is safe. |
| 1 | An alarm was raised. This is the code even if another group then did the job, or the run was then interrupted. |
| 2 | The command line or the mill's file is wrong, and no order was sent. |
| 3 | The run was interrupted before the machine was safe. |
| 4 | A drill would end safe, or a check found a group for every section. |
| 5 | A drill would end in an alarm, or a check found a section with no group. |
| 74 | A drill's or a check's output couldn't all be written. |

## The mill's file
The mill describes its machine in a JSON file, such as [demo/mill.json](demo/mill.json). The file has a
list of `sections` and a list of `groups`, and every field is required.
- A section has a `name`, the sections that it's directly `fed_by`, the HOST:PORT of its `controller`,
  and `timeout_ms`, which is how long the controller has to confirm each of its two orders.
- A group has a `name`, its `sections`, the HOST:PORT of its `switch`, and `timeout_ms`, which is how
  long the switch has to confirm its one order. If that time runs out, the group has **failed**.

A group **qualifies** for isolation if it hasn't failed, and each section that feeds it from outside is
stopped or isolated. The smallest group is the one that lists the fewest sections, whatever state they're
in, and a tie goes to the group that's listed first.

## Messages to the devices
Each order opens a TCP connection and sends one line. The device answers with one line on that
connection once the job is done. Lines end in LF, and a reply may end in CR LF. Nothing is
authenticated, so webstop is for a trusted control network.

| To | Order | Reply |
|-|-|-|
| A controller | `STOP name` | `STOPPED name` |
| A switch | `ISOLATE name` | `ISOLATED name` |

Only a connection's first line is its reply. Any other reply, an unfinished line or a failed connection
is logged, and counts as a miss when the timeout ends. The first connection stays open during the retry,
and a reply on either counts, so a controller has to accept two at once. **A device that serves several
sections must accept their connections at once,** or a silent one can get the others' power cut.
webstop hangs up, with a TCP reset, as soon as a reply could no longer count, and before it dials the
next order.

Each connection takes one of the process's open files (`ulimit -n`). If those run out, a warning on
standard error says so. That warning may have a hint that's meant for a programmer, but the shutdown goes
on, and orders wait their turn for a file. An order's timer runs while it waits. If the timer ends first,
the order is a miss and is never sent.

## Trying a file without stopping the machine
A **drill** plays one shutdown on paper, by the real rules, and without waiting. Ask for one with
`--drill`. `--silent SECTION` makes that section's controller never answer, and `--dead GROUP` does the
same for a group's switch. Both can be repeated. Every other device confirms its first order just as its
timeout ends. Times are in milliseconds from the start.

    $ tmp/main --drill --silent press demo/mill.json
    DRILL: no device is contacted
    0 STOP top wire
    0 STOP bottom wire
    500 STOP press
    1000 STOP press
    1500 ISOLATE press and dryer
    2500 STOP reel

    top wire: stopped
    bottom wire: stopped
    press: isolated by press and dryer
    dryer: isolated by press and dryer
    reel: stopped
    DRILL: would end safe at 3000 ms

A **check**, which you ask for with `--check`, drills each section as the only silent one. It gives the
group that's cut and when that drill ends, and then the same for a second drill in which that group's
switch is dead too. If there's no group, it counts the sections that are left running, including the
silent one.

    $ tmp/main --check demo/mill.json
    CHECK: no device is contacted
    no fault: 2300 ms
    top wire: cuts wet end, 3300 ms; no backup
    bottom wire: cuts wet end, 3300 ms; no backup
    press: cuts press and dryer, 3000 ms; backup wet end, 4800 ms
    dryer: cuts press and dryer, 4100 ms; no backup
    reel: no group, 1 left running
    CHECK: 1 of 5 sections have no group

- **Addresses aren't tried.** A wrong one, or a device that's down, only shows in a real run.
- **Other timings may cut other groups, or take longer.** A drill's time isn't the worst case.
- The limit on a time is 1,152,921,504,606,846 ms, or about 36,000 years. A drill that would go on past
  that is refused with exit code 2, and so is a check that needs such a drill.

## Running with a section locked out
A section is **locked out** if it's out of service, with its power padlocked off. Say so with
`--locked-out SECTION`, which can be repeated, and works in a real run, a drill or a check.

    tmp/main --drill --locked-out "top wire" demo/mill.json

**The lockout is taken on trust.** webstop never contacts that section, and can't tell whether its power
is really off. If it isn't, the section may be left running, and the verdict can still be SAFE.

- The section gets no order, and no power is cut on its account. Its line is always `NAME: locked out`,
  even if a group that holds it is isolated. A real run also logs that before its first order.
- Nothing waits for it, but **what's upstream of it still counts.** With the press locked out, the dryer
  waits for both wires. So does a group that holds the press or the dryer, unless it holds the wires too.
- It counts toward a group's size, and toward the total in a check's last line. It's never counted as
  left running, or as having no group.
- A name that isn't a section, a section that's also `--silent`, and locking out every section are each
  refused with exit code 2.

## Interrupting a run
Ctrl-C (SIGINT) or SIGTERM interrupts a real run, which then gives no more orders and reports each
section's last known state. SIGHUP doesn't interrupt it. A run that loses its terminal, or both of its
outputs, goes on to its verdict and exit code.

- If standard output hasn't taken the whole report 5 seconds after an interruption, the whole report is
  printed on standard error. Any lines of the log that hadn't been written are lost.
- Whatever is stalled, the command ends about 10 seconds after the signal at most. A second Ctrl-C ends
  it sooner.
- Until the whole of the mill's file has been read, a signal just ends the command, with no report.
  After that, a signal that comes before the first order gives the report and exit code 3, and no order
  is sent. A wrong file or lockout still exits with 2.
- A file with thousands of different addresses is slow to load, which delays the first order and that
  report. It takes about 4 seconds for 3,000 sections and 3,000 groups with an address each, and twice as
  many take four times as long. If the mill is still loading 10 seconds after a signal, the command ends
  with no order and no report.

## What's proved
`stet prove` proves the statements in this section. They're about what webstop decides and sends, and not
about what it prints, so **for a proved verdict, go by a real run's exit code.**

**These hold of the mill's file** (src/mill.stet):
- If the file is accepted, webstop works on exactly its sections and groups, each with its own name,
  feeders or members, address and timeout.
- A section is locked out if `--locked-out` names it, and never otherwise.

**These hold of the decisions** (src/sequencer.stet, src/outlook.stet), on any machine and for any sequence
of replies and timeouts:
- A section is told to stop only when everything upstream, however far, is confirmed stopped or
  isolated, or is locked out. That includes what's upstream of a locked-out section. Only a reply
  confirms a section, and only the sections that it speaks for.
- A locked-out section gets no stop order, and no group is ordered for it. Nothing waits for it, though
  sections and groups still wait for what feeds it. It stays locked out however the run ends.
- A section that misses its first order gets one retry, unless it's confirmed before that goes out.
  There is never a third order.
- A group is isolated only for a section that timed out twice. Whether it's that section's first or a
  later one, it's the smallest that holds the section and qualifies at that moment.
- After the second timeout, that section's reply changes nothing.
- A switch gets at most one order. If that times out, its group has failed for good, whatever it
  replies later, and each section that was relying on it needs another. Nothing else makes a section
  choose again.
- There's an alarm exactly when an isolation has timed out or a silent section has been given up on,
  and it's never lifted. No group qualifies for such a section, then or at any later time.
- The verdict is safe only if every section is stopped, isolated or locked out, and there has been no
  alarm.

**These hold of a real run** (src/shutdown.stet, src/devices.stet, src/main.stet):
- Every order that the decisions call for is queued for sending before webstop waits for any reply,
  even after an alarm. No other order is queued.
- A silent section isn't left without an isolation under way while a group that holds it qualifies,
  unless the run is interrupted.
- A queued order is sent at most once, as the right line, and only to its own device's address, even
  if it had to wait for an open file. Nothing else uses the network.
- An order is confirmed only by the exact reply, read after it was sent. It's missed only once its
  device's timeout has ended. Each such reply and timeout is passed to the decisions through a queue,
  and those still in it at an interruption count too.
- webstop never decides to hang up on an order whose reply or timeout would still count.
- It looks for an interruption after each wait, and queues no order once it has seen one.
- The command runs at most one shutdown. If that ends without an interruption, it ends safe or in an
  alarm. The exit code is its verdict.

**These hold of drills and checks** (src/main.stet, src/trial.stet, src/check.stet, src/cover.stet):
- A command line that's refused, or has the option `--drill`, `--check`, `--silent` or `--dead`, starts
  no real run, and so contacts no device.
- A drill or a check never exits with 0 or 1. It exits with 4 or 5 only once all its text is written.
- A drill makes its decisions with the same code as a real run, so all that's proved of those holds in it.
- If the check finds a group for a section, a real run with the same lockouts ends safe whatever its
  timings, so long as no other section goes silent, no switch fails and it isn't interrupted.

The proofs rely on two facts that are checked at run time, before any order is sent. Each section is
numbered after all that feeds it, and there's a device for each section and group.

## What's only tested
`stet test --scripts` tests the statements in this section, and no proof covers them.
- The mill's file and the command line are read rightly, and a wrong one is refused. That includes a wrong
  lockout, and `--help` beside an option for a drill or a check, which would otherwise exit with 0.
- What's printed is right. That includes the log's alarms, each section's line, the report's verdict, and
  the wording and counts of a drill or a check.
- The alarm that no group qualifies is raised as soon as that's clear, and not just by the end of the run.
- The queues hand over each order, reply and timeout once, and an order's timer runs for the right time.
- A queued order goes out at once, or as soon as an open file is free, so that no section otherwise waits
  for one that it doesn't depend on.
- An order that waited for a file is never sent after its timeout, or once its reply would no longer count.
- A connection closes just when its reply stops counting, and before the next order needs the room.
- A signal is noticed, and an order that's then queued, waiting for a file or connecting is never sent.
- An interrupted run reports on one output or the other, and ends in time, even during loading.
- Losing the terminal or the output never stops a shutdown.
- Every run ends, and none crashes.
- A drill has the orders, times and states of a real run with the same timings.
- A check names the right groups, and says "no group" only if a real run would end in an alarm.
- A drill or a check chooses rightly between exit codes 4 and 5.

Most of the tests, which are in src/, run the whole command against a simulated plant. They include lost
replies, dead switches and races, and random mills with and without lockouts. On those, a referee that
shares no code with the decisions predicts each order, alarm and state. Drills are compared with both
the referee and the simulated runs.

The scripts in test/ run the built program on real sockets. They try 3,000 sections, hundreds of dead
switches, few open files, signals, a terminal that hangs up, and each pair of working, stalled and broken
outputs. They also check chains of 200 sections with 200 groups, and drill a chain of 3,000.
