# Notes

## Open questions for the owner
1. **Should a smaller group be waited for?** When a section's retry runs out, the command takes the
   smallest group that respects the ordering at that moment. It doesn't leave the silent section
   powered in the hope that a smaller group will qualify later. So a group of the whole machine is
   cut even if a group of two would have qualified 50 ms later.
2. **Is it an alarm when no group qualifies yet?** If one will qualify as soon as other sections
   answer, the command waits for them. It raises the alarm as soon as it's clear that none will.
3. **Should a late reply count when there's no group to isolate?** It doesn't. Once the retry has
   run out, the command hangs up, so what that section feeds is not told to stop. Nor does the log
   show the late reply. Listening for one would hold connections that the next order may need.
4. **Should a silent section wait for an isolation that's already under way and covers it?** It
   doesn't. It chooses its own group, so a second group may be cut that wasn't needed.
5. **Does an alarm need a channel of its own?** It's only a line of the log, and the exit code. If the
   log can't be written, the alarm shows on standard error only when the run ends. If the log's reader
   stalls, the command waits for it, and gives no exit code until then.

## Rules that must always hold
1. No section is told to stop until everything that feeds it is confirmed stopped or isolated.
2. A section that misses its acknowledgment is told exactly once more.
3. Power is cut only for a section that missed both, and only to the smallest listed group that
   holds it and qualifies. A group qualifies if nothing unconfirmed feeds it from outside, and it
   hasn't failed. It has failed once its switch's timeout has run out.
4. A silent section never goes without a group while one that holds it qualifies. If its group fails,
   it takes the next at once, and gets no more stop orders.
5. No switch is ordered twice, even if it refused the connection.
6. A late reply changes nothing.
7. The machine is reported safe only if every section is confirmed stopped or isolated, and never
   after an alarm. Each failed switch raises one at once, even if another group then does its job.
8. A section never waits for one that it doesn't depend on, and every run ends, safe or in an alarm.
9. An interrupted run gives no more orders, and reports each section's last known state.

## Other rules
- After an alarm, every section that can still be stopped in order is stopped.
- Two silent sections that choose the same group share one order, and its outcome.
- A section that was given up on is reported as `silent, isolation of G unconfirmed` if it's in a
  failed group. G is the smallest of those, or the first listed on a tie, even if it was ordered for
  another section. Otherwise it's `silent, no group qualifies`.
- At an interruption, a silent section is reported with the group that it's relying on as unconfirmed.
  If it has none, it's `silent, waiting for a group`. That includes one whose retry or switch timed
  out in the same instant as the signal.
- A group's size is the number of sections that it lists, whether or not they've stopped.
- Until a group's isolation is confirmed, its other sections still get their stop orders in turn.
  Afterward they get none, and are all reported as isolated.
- The file is refused if it has no sections, a circle, an unknown field or section, a repeated name,
  an empty group, a timeout under 1 ms, or a name that's empty, padded or unprintable.
  With STET_UNKNOWN_KEYS=warn in the environment, an unknown field is only warned about.
- The report lists the sections upstream first.
- A connection is held only while a reply on it would count, and is closed before the next order is
  dialed. The command exits once nothing is left to wait for.
- If hundreds of silent sections each wait on the last one's group, deciding takes longer: about 30 ms
  a step for 1,500 of them, during which no order goes out.
- Each open connection takes one of the process's open files. An order that finds none free is a miss.
- A reply counts when it's read. If the command is suspended past a timeout while many replies
  arrive, some of those count as misses.
- A slow reader of standard output never delays an order. If the output can't be written, the shutdown
  goes on, the rest is printed to standard error at the end, and the exit code still gives the verdict.
- Stet itself warns once on standard error when a host's name doesn't resolve or open files run out.
  If standard error is stalled, that warning can hold up every order for a quarter of a second.
- After a signal, the reader has 5 seconds to take the report. Then the signal ends the command, with
  no report or verdict. A second Ctrl-C ends it sooner, and SIGQUIT does so at once.
- Nothing is remembered between runs. A second run starts again from the first sections, so a
  controller that has already stopped should confirm again.
- The log trails the orders, so a run that's killed outright may have sent orders that it doesn't show.
