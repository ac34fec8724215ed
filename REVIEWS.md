# Reviews

## 2027-01-06, at e3931f8
**No bug found.** I tried these on the built program:
- 10,000 random mills of up to 9 sections, with lockouts, silent sections, dead switches and many ties.
  Each drill and check matched a separately written model, byte for byte.
- 250 random real runs on sockets, with replies at the edge of their timeouts and a signal aimed at
  half of them. I checked the upstream-first order, the number of orders, and that SAFE was true.
- Replies that were split, cut short, late, huge, for another section, or made to look like a log line.
  A connection that never opens, an unknown host, a reply after 32 seconds, and 1,500 orders at once.
- Each signal, nohup, closed, full and stalled outputs, and two runs at once, with the file moved
  meanwhile and reached through a link.
- Files that were cut short, doubled or nested, repeated keys, odd names, addresses and command lines,
  and times on both sides of the limit.
- Checks of 200 sections and 200 groups in 12 shapes, with and without lockouts: 1.3 seconds at most.

### For the owner to decide
README.md or NOTES.md already names each of these. I saw each happen, and each could hurt a user.

1. **A group can fail to qualify only because of what feeds its locked-out member.** This is the open
   question in NOTES.md. Take the chain `wire`, `press`, `coater`, `reel`, with one group, `drive`
   (wire, coater). Run it with `--locked-out coater` and a silent `wire`. It ends in an alarm, with
   `drive` never ordered and all three working sections still running. Yet cutting `drive` would only
   stop `wire`, which nothing feeds. With `coater` taken out of the group, the drill ends safe. On
   another mill, the same rule cut all four sections where a group of two would have done.
   The ticket says that a locked-out section never "itself" keeps a group from qualifying, which can be
   read either way. `--check` with the same lockout shows such a gap beforehand.
2. **`webstop --locked-out a --help MILL.json` stops nothing and exits with 0,** the code for a safe
   machine. A caller that reads only the exit code would be misled. Beside `--drill`, it's refused.
3. **Running out of open files cuts the power of healthy sections.** With a hard limit of 64 files, and
   150 independent sections that all answer in 100 ms, only 110 got an order. Then the group of the
   whole machine was cut. A low soft limit alone did no harm.
4. **A stalled reader can cost the report after a signal.** With 1,500 sections stopped and the log
   unread, SIGTERM ended the command with no last known states on either output. Standard error was
   free, and got only a stack trace.

These the owner has already asked for or accepted, and they behave as described:
- A lockout is taken on trust, so a run ends SAFE although the named section's controller is alive.
- A suspended run counts timely replies as misses. That was 336 of 400, and during a retry it cut the
  whole machine. With 60 sections, none was missed.
- A stalled standard error held up an independent order for about 200 ms.

## 2027-01-06, at 55f5beb
**One minor bug.** I looked where the review above didn't, and tried these on the built program:
- Output to a terminal that's unread, paused by Ctrl-S or hung up, to a stalled socket or non-blocking
  pipe, and to a file that reaches its size limit. Stet's own warning, with standard error's pipe closed.
- IPv6 addresses, host names and malformed addresses, and up to 6,000 devices with an address each.
- 5,000 orders at once, 3,000 with timeouts of 50 ms, and healthy lines beside very slow decisions.
  The command's own work never made a healthy section miss.
- Replies after 1, 2 and 5 minutes, and one after 10 minutes on the first connection, during the retry.
- The mill's file from a pipe, with a byte-order mark, in UTF-16, with odd numbers, with a misspelled
  `fed_by` under STET_UNKNOWN_KEYS=warn, and with a name of 100,000 letters.
- Misspelled, shortened and negated options, none of which started a real run.
- Signals before the first order.

### Bug: a signal while the file is loading ends a real run with no report
Input: a chain of 3,000 sections with a group each, in which every device has its own address. No
device has to be listening.

    python3 -c 'import json
    at = lambda net, i: f"127.{net}.{i // 250}.{i % 250 + 1}:7400"
    print(json.dumps(dict(
      sections=[dict(name=f"s{i}", fed_by=[f"s{i-1}"] if i else [], controller=at(1, i),
        timeout_ms=5000) for i in range(3000)],
      groups=[dict(name=f"g{i}", sections=[f"s{i}"], switch=at(2, i), timeout_ms=5000)
        for i in range(3000)])))' > mill.json
    timeout --preserve-status 2 tmp/main mill.json; echo $?

- **The right answer** is a line for each section, the INTERRUPTED verdict and exit code 3. SPEC.md says
  "When interrupted, it exits cleanly with each section's last known state". Rule 9 in NOTES.md and the
  exit codes in README.md make no exception for the start of a run.
- **What it did:** it printed nothing on either output, and the signal killed it (143). SIGINT and SIGHUP
  did the same (130 and 129). With the signal at 6 seconds, or one address for all, the answer is right.
- **The harm is small.** No order had been sent, though nothing tells the crew so. A small machine loads
  in milliseconds, unless its file comes from a slow pipe, where I saw the same. I also saw it with 1,000
  sections and a signal at 0.1 seconds.

### For the owner to decide
I saw each of these happen. README.md names the rules behind the last three, but nothing names the first.

1. **With an address for each device, a large machine's first order is late.** With a group for each
   section, it went out after 0.03 seconds for 200 sections, 0.3 for 1,000 and nearly 4 for 3,000. That
   last takes 0.02 seconds if they all share one address, as they do in test/real_plant.py.
2. **Losing the terminal abandons the shutdown.** When it hung up, as it would if an SSH session dropped,
   a chain of five ended with exit code 3 and three sections never told to stop.
3. **A device that serves one connection at a time can get healthy sections cut.** With `a` and `b` behind
   one such gateway, and only `a` silent, the groups of both were cut. A lone controller that held the
   first connection, and would have answered the retry, had its group cut too.
4. **Any line before the reply loses it.** A controller sent `BUSY`, or a blank line, and then the right
   reply 20 ms into a timeout of 200. Both orders counted as misses, and its group was cut.

The owner has accepted that very long chains of silent sections are slow. With 3,000, and their groups
listed last first, 100 independent lines beside them took 136 seconds, though each needs under one.
