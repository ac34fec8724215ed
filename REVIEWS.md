# Reviews

## 2027-01-06, at e3931f8
**No bug found.** I tried these on the built program:
- 10,000 random mills of up to 9 sections, with lockouts, silent sections, dead switches and many ties.
  Each drill and check matched a separately written model, byte for byte.
- 250 random real runs on sockets, with replies at the edge of their timeouts and a signal aimed at
  half of them. I checked the upstream-first order, the number of orders, and that SAFE was true.
- Replies that were split, cut short, late, huge, for another section, or made to look like a log line.
  A connection that never opens, an unknown host, a reply after 32 seconds, and 1,500 orders at once.
- Each signal, nohup, closed, full and stalled outputs, and two runs at once, with the file moved
  meanwhile and reached through a link.
- Files that were cut short, doubled or nested, repeated keys, odd names, addresses and command lines,
  and times on both sides of the limit.
- Checks of 200 sections and 200 groups in 12 shapes, with and without lockouts: 1.3 seconds at most.

### For the owner to decide
README.md or NOTES.md already names each of these. I saw each happen, and each could hurt a user.

1. **A group can fail to qualify only because of what feeds its locked-out member.** This is the open
   question in NOTES.md. Take the chain `wire`, `press`, `coater`, `reel`, with one group, `drive`
   (wire, coater). Run it with `--locked-out coater` and a silent `wire`. It ends in an alarm, with
   `drive` never ordered and all three working sections still running. Yet cutting `drive` would only
   stop `wire`, which nothing feeds. With `coater` taken out of the group, the drill ends safe. On
   another mill, the same rule cut all four sections where a group of two would have done.
   The ticket says that a locked-out section never "itself" keeps a group from qualifying, which can be
   read either way. `--check` with the same lockout shows such a gap beforehand.
2. **`webstop --locked-out a --help MILL.json` stops nothing and exits with 0,** the code for a safe
   machine. A caller that reads only the exit code would be misled. Beside `--drill`, it's refused.
3. **Running out of open files cuts the power of healthy sections.** With a hard limit of 64 files, and
   150 independent sections that all answer in 100 ms, only 110 got an order. Then the group of the
   whole machine was cut. A low soft limit alone did no harm.
4. **A stalled reader can cost the report after a signal.** With 1,500 sections stopped and the log
   unread, SIGTERM ended the command with no last known states on either output. Standard error was
   free, and got only a stack trace.

These the owner has already asked for or accepted, and they behave as described:
- A lockout is taken on trust, so a run ends SAFE although the named section's controller is alive.
- A suspended run counts timely replies as misses. That was 336 of 400, and during a retry it cut the
  whole machine. With 60 sections, none was missed.
- A stalled standard error held up an independent order for about 200 ms.
