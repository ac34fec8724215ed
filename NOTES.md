# Notes

## Rules that must always hold
1. No section is told to stop until everything that feeds it is confirmed stopped or isolated. That
   includes whatever feeds it through locked-out sections, which aren't waited for themselves.
2. A section that misses its acknowledgment is told exactly once more.
3. Power is cut only for a section that missed both, and only to the smallest listed group that holds it
   and qualifies. A group qualifies if it hasn't failed, and nothing unconfirmed feeds it from outside,
   whether directly, through locked-out sections, or only into a locked-out member.
4. A silent section gets no more stop orders, and takes a group as soon as one qualifies, whether that's
   its first or the next after a failure. It's never left powered in the hope of a smaller cut, or because
   another isolation is under way. It waits while a group could still qualify, and is given up on, with
   one alarm, as soon as it's clear that none will.
5. No switch is ordered twice, even if it refused the connection. Silent sections that choose the same
   group share one order, and its outcome.
6. A late reply changes nothing, even if there's no group to isolate, and it needn't be heard or logged.
   A reply counts when it's read, so a timely one can be late if the command is suspended past its timeout.
7. The machine is reported safe only if every section is confirmed stopped or isolated, or is locked
   out, and never after an alarm. Each failed switch raises one at once, even if another group then does
   its job.
8. A section never waits for one that it doesn't depend on, except for an open file. Even after an alarm,
   every section that can be stopped in order is stopped. Every run ends, safe or in an alarm, once nothing
   is left to wait for.
9. An interrupted run gives no more orders, and reports each section's last known state, so long as
   either output can take it within the limits in README.md.
10. Losing the terminal or the output never stops a shutdown. It goes on to its verdict and exit code.
11. An order that had to wait for an open file is sent once at most, and never after its timeout, after
    an interruption, or once its reply would no longer count.
12. A locked-out section is never sent an order, and no power is cut on its account. It never itself
    holds up a section, keeps a group from qualifying, or keeps a run from ending safe.
13. A section is reported as locked out if `--locked-out` names it, however the run ends, and never
    otherwise.
14. A command line with `--drill`, `--check`, `--silent` or `--dead`, even a refused one, never contacts
    a device or reports the machine safe. It never exits with 0 or 1, and exits with 4 or 5 only if all
    its output was written.
15. A drill gives the orders and states that a real run would with the same timings.
16. If the check finds a group for a section, a real run in which every other device confirms in time
    ends safe.

## Other rules
### The command line and the mill's file
- The file is refused if it has no sections, a circle, an unknown field or section, a repeated name,
  an empty group, a timeout under 1 ms, or a name that's empty, padded or unprintable.
  With STET_UNKNOWN_KEYS=warn in the environment, an unknown field is only warned about.
- `--help` prints the help and exits with 0 beside a real run's file, with or without `--locked-out`.
- The word after `--silent`, `--dead` or `--locked-out` is the name, even if it starts with a dash.

### Orders
- Until a group's isolation is confirmed, its other sections still get their stop orders in turn.
  Afterward they get none, and are all reported as isolated, unless they're locked out.
- Of the orders that are waiting for an open file, switches go first, and then whichever has the least
  time left. A new order takes its place among them. A section counts as told to stop, in the log and the
  report, while its order waits. A lack of memory or local ports is waited out too.
- Nothing is remembered between runs. A second run starts again from the first sections, so a
  controller that has already stopped should confirm again.

### The log and the report
- The log and the exit code are an alarm's only channels.
- The log has no hints for a programmer. Part of a line and then a close, or a reset, is logged as
  `hung up in the middle of a reply`.
- A section that was given up on is reported as `silent, isolation of G unconfirmed` if it's in a
  failed group. G is the smallest of those, or the first listed on a tie, even if it was ordered for
  another section. Otherwise it's `silent, no group qualifies`.
- At an interruption, a silent section is reported with the group that it's relying on as unconfirmed.
  If it has none, it's `silent, waiting for a group`. That includes one whose retry or switch timed
  out in the same instant as the signal.
- Standard output never delays an order, so a run that's killed outright may have sent orders that the log
  doesn't show. If it can't be written, the rest goes to standard error at the end. If it's stalled, the
  exit waits for it, unless there's a signal. Its 5 seconds then count from the start of loading if the
  signal came during that, though it always gets half a second. Standard error has 4.5 seconds more.
  The exit code gives the verdict even if neither takes the report.
- Stet itself warns once on standard error when a host's name doesn't resolve, as it does when open files
  run out. If standard error is stalled, a warning can hold up every order for a quarter of a second.

### Signals
- A signal interrupts a run once the command notices it, which can take a few milliseconds on a busy
  computer. An order may still go out in that time.
- SIGQUIT ends the command at once. So do SIGINT, SIGTERM and SIGHUP in a drill or a check, which prints
  nothing until it has finished.

### Drills and checks
- In a drill, everything that happens at one instant is taken in before any order is chosen. Groups
  that confirm together are taken in the file's order, so a section in both is isolated by the later.
- A timeout past the limit on a time does no harm if the drill never waits it out. A check is refused if
  any of its drills would be, even one whose time it wouldn't print.

### Very large machines
- If hundreds of silent sections each wait on the last one's group, deciding takes longer: about 30 ms
  a step for 1,500 of them, during which no order goes out. It's up to about as long if 3,000 are
  waiting, and each has a group of its own, whether or not that has failed.
- If thousands of sections feed thousands of others through a locked-out one, time and memory grow with
  the number of such pairs. A drill with 1,500 on each side takes under a second and 40 MB, and one with
  5,000 about 3 seconds and 400 MB.
- A check's time grows with the cube of the machine's size. A chain of 200 sections with a group each
  takes under a second, one of 1,000 about 7 seconds, and one of 3,000 about 3 minutes.
