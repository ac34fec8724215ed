# Notes

## Rules that must always hold
1. No section is told to stop until everything that feeds it is confirmed stopped or isolated. That
   includes whatever feeds it through locked-out sections, which aren't waited for themselves.
2. A section that misses its acknowledgment is told exactly once more.
3. Power is cut only for a section that missed both, and only to the smallest listed group that
   holds it and qualifies. A group qualifies if nothing unconfirmed feeds it from outside, directly or
   through locked-out sections, and it hasn't failed. It has failed once its switch's timeout has run out.
4. A silent section never goes without a group while one that holds it qualifies. If its group fails,
   it takes the next at once, and gets no more stop orders. It's never left powered in the hope of a
   smaller cut, or because another isolation is under way.
5. No switch is ordered twice, even if it refused the connection.
6. A late reply changes nothing.
7. The machine is reported safe only if every section is confirmed stopped or isolated, or is locked
   out, and never after an alarm. Each failed switch raises one at once, even if another group then does
   its job.
8. A section never waits for one that it doesn't depend on, except for an open file, and every run ends,
   safe or in an alarm.
9. An interrupted run gives no more orders, and reports each section's last known state, so long as
   either output can take it within the limits in README.md.
10. A command line with `--drill`, `--check`, `--silent` or `--dead`, even a refused one, never contacts
    a device or reports the machine safe. It never exits with 0 or 1, and exits with 4 or 5 only if all
    its output was written.
11. A drill gives the orders and states that a real run would with the same timings.
12. If the check finds a group for a section, a real run in which every other device confirms in time
    ends safe.
13. A locked-out section is never sent an order, and no power is cut on its account. It never itself
    holds up a section, keeps a group from qualifying, or keeps a run from ending safe.
14. A section is reported as locked out if `--locked-out` names it, however the run ends, and never
    otherwise.
15. Losing the terminal or the output never stops a shutdown. It goes on to its verdict and exit code.
16. An order that had to wait for an open file is sent once at most, and never after its timeout, after
    an interruption, or once its reply would no longer count.

## Other rules
- After an alarm, every section that can still be stopped in order is stopped.
- A silent section waits while a group could still qualify, whether that's its first or a later one.
  As soon as it's clear that none will, it's given up on, with one alarm.
- A late reply needn't be heard or logged. It doesn't count even if there's no group to isolate.
- The log has no hints for a programmer. Part of a line and then a close, or a reset, is logged as
  `hung up in the middle of a reply`.
- The log and the exit code are an alarm's only channels.
- Two silent sections that choose the same group share one order, and its outcome.
- A section that was given up on is reported as `silent, isolation of G unconfirmed` if it's in a
  failed group. G is the smallest of those, or the first listed on a tie, even if it was ordered for
  another section. Otherwise it's `silent, no group qualifies`.
- At an interruption, a silent section is reported with the group that it's relying on as unconfirmed.
  If it has none, it's `silent, waiting for a group`. That includes one whose retry or switch timed
  out in the same instant as the signal.
- A group waits for a running section that feeds only a locked-out member of it, since the lockout is
  taken on trust. So a larger group may be cut, or none may qualify, just as without the lockout.
- A group's size is the number of sections that it lists, whether or not they've stopped or are
  locked out.
- Until a group's isolation is confirmed, its other sections still get their stop orders in turn.
  Afterward they get none, and are all reported as isolated, unless they're locked out.
- The file is refused if it has no sections, a circle, an unknown field or section, a repeated name,
  an empty group, a timeout under 1 ms, or a name that's empty, padded or unprintable.
  With STET_UNKNOWN_KEYS=warn in the environment, an unknown field is only warned about.
- The report lists the sections upstream first.
- A connection is held only while a reply on it would count, and is closed before the next order is
  dialed. The command exits once nothing is left to wait for.
- If hundreds of silent sections each wait on the last one's group, deciding takes longer: about 30 ms
  a step for 1,500 of them, during which no order goes out. It's up to about as long if 3,000 are
  waiting, and each has a group of its own, whether or not that has failed.
- If thousands of sections feed thousands of others through a locked-out one, time and memory grow with
  the number of such pairs. A drill with 1,500 on each side takes under a second and 40 MB, and one with
  5,000 about 3 seconds and 400 MB.
- Of the orders that are waiting for an open file, switches go first, and then whichever has the least
  time left. A new order takes its place among them. A lack of memory or local ports is waited out too.
- A section counts as told to stop, in the log and the report, even while its order waits for a file.
- A reply counts when it's read. If the command is suspended past a timeout while many replies
  arrive, some of those count as misses.
- A signal interrupts a run once the command notices it, which can take a few milliseconds on a busy
  computer. An order may still go out in that time.
- A slow reader of standard output never delays an order, but the exit code waits for it. If the output
  can't be written, the shutdown goes on, the rest is printed to standard error at the end, and the exit
  code still gives the verdict.
- Stet itself warns once on standard error when a host's name doesn't resolve or open files run out.
  If standard error is stalled, that warning can hold up every order for a quarter of a second.
- If a signal comes while the mill is loading, standard output's 5 seconds count from the start of the
  loading, since the signal's own time isn't known. It always gets at least half a second.
- Standard error has 4.5 seconds more than standard output to take the report. If it doesn't, the exit
  code still gives the verdict. SIGQUIT ends the command at once.
- Nothing is remembered between runs. A second run starts again from the first sections, so a
  controller that has already stopped should confirm again.
- The log trails the orders, so a run that's killed outright may have sent orders that it doesn't show.
- In a drill, everything that happens at one instant is taken in before any order is chosen. Groups
  that confirm together are taken in the file's order, so a section in both is isolated by the later.
- A drill is refused only if it would still be waiting after the longest time that it can give. A larger
  timeout that it never waits out does no harm. A check is refused if any of its drills would be, even
  one whose time it wouldn't print.
- `--help` is refused beside `--drill`, `--check`, `--silent` or `--dead`, since it exits with 0.
  Beside `--locked-out` alone, it prints the help, as it does beside a real run's file.
- The word after `--silent`, `--dead` or `--locked-out` is the name, even if it starts with a dash.
- A drill or a check prints nothing until it has finished, and SIGINT, SIGTERM or SIGHUP ends it
  at once.
- A check's time grows with the cube of the machine's size. A chain of 200 sections with a group each
  takes under a second, one of 1,000 about 7 seconds, and one of 3,000 about 3 minutes.
