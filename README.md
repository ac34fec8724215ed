# webstop

Stops a paper machine after a sheet break. Sections are stopped upstream first, and independent ones
at the same time. A section that misses its acknowledgment gets one retry, and then the smallest group
that can safely be cut off with it is isolated. If that can't be done, webstop raises an alarm.

## Running it

    stet build
    python3 demo/plant.py press &    # stand-in devices for ten seconds, with a silent press
    sleep 1; tmp/main demo/mill.json

It prints a timed log as it goes, in which an alarm is a line with `ALARM:`, and then a report:

    top wire: stopped
    bottom wire: stopped
    press: isolated by press and dryer
    dryer: isolated by press and dryer
    reel: stopped
    SAFE: every section is stopped or isolated

| Exit code | Meaning |
|-|-|
| 0 | The machine is safe |
| 1 | An alarm was raised, whether or not the run was also interrupted |
| 2 | The command line or the mill's file is wrong, and no order was sent |
| 3 | SIGINT, SIGTERM or SIGHUP interrupted it before the machine was safe |

## The mill's file
[demo/mill.json](demo/mill.json) is an example. Every field is required.
- A section has a `name`, the sections that it's directly `fed_by`, the HOST:PORT of its `controller`,
  and `timeout_ms`, which is how long each of its two orders has.
- A group has a `name`, its `sections`, the HOST:PORT of its `switch`, and `timeout_ms`. It qualifies
  for isolation once all that feeds it from outside is stopped or isolated. The smallest has the fewest
  sections, and a tie goes to the one that's listed first.

## Messages
Each order opens a TCP connection and sends one line. The device answers with one line on that
connection once the job is done. Lines end in LF, and a reply may end in CR LF.

| To | Order | Reply |
|-|-|-|
| A controller | `STOP name` | `STOPPED name` |
| A switch | `ISOLATE name` | `ISOLATED name` |

Any other reply, or a failed connection, is logged, and counts as a miss when the timeout ends. The
first connection stays open during the retry, and a reply on either counts, so a controller has to
accept two at once. Nothing is authenticated, so this is for a trusted control network.

## What's proved
These hold for the code that makes the decisions (src/sequencer.stet), on any machine and for any
sequence of replies and timeouts:
- A section is told to stop only when everything upstream, however far, is confirmed stopped or
  isolated. Only a reply confirms a section, and only the sections that it speaks for.
- A section's first timeout makes one retry due, and there is never a third order.
- A group is isolated only for a section that timed out twice. It's the smallest that holds that
  section and qualifies at that moment.
- After the second timeout, that section's reply changes nothing.
- An isolation that times out raises the alarm, and an alarm is never lifted.
- The verdict is safe only if every section is stopped or isolated, and there has been no alarm.

It's also proved that the loop in src/shutdown.stet queues no order but the one just decided on.

## What's only tested
- That the alarm is raised when no group can ever qualify, and no sooner; that no order is put off;
  and that every run ends. A separate referee checks these on random machines.
- Reading the mill's file, the messages, the timers, the log, the report, exit codes and signals. The
  whole command runs against a simulated plant, with lost replies and races.
- The built program on real sockets, with 3,000 sections, and with a reader that stalls or leaves.
