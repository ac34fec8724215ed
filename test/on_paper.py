#!/usr/bin/env python3
"""Runs the built program's drills and checks on large machines, and with output that can't be written.
Every device's address is one real socket, which must never be dialed."""
import os
import select
import signal
import socket
import subprocess
import time

from harness import cpu_seconds_of_finished_runs, run_checks
from mills import chain, give_each_its_own_address, independent, make_mill, write_mill

listener = socket.create_server(("127.0.0.1", 0))
address = f"127.0.0.1:{listener.getsockname()[1]}"


def paper_mill(feeders, groups):
    """The groups are named g0, g1 and so on. A controller has 1,000 ms, and a switch 500."""
    return make_mill(feeders, {f"g{number}": members for number, members in enumerate(groups)}, address,
                     lambda order: 1000 if order.startswith("STOP") else 500)


def run(options, exit_code, stdout=subprocess.PIPE):
    before = cpu_seconds_of_finished_runs()
    done = subprocess.run([os.environ["PROGRAM"], *options, "mill.json"], stdout=stdout,
                          stderr=subprocess.PIPE, text=True, timeout=50)
    assert done.returncode == exit_code, (done.returncode, done.stderr)
    assert not select.select([listener], [], [], 0)[0], "a device was contacted"
    seconds = cpu_seconds_of_finished_runs() - before
    assert seconds < 3, f"it took {seconds:.0f} s of CPU time"
    return (done.stdout or "").splitlines()


def checks_a_long_chain():
    # Group n holds the sections up to n, so the next group is its backup.
    names = list(chain(200))
    write_mill("mill.json", paper_mill(chain(200), [names[:n + 1] for n in range(200)]))
    assert run(["--check"], 4) == [
        "CHECK: no device is contacted",
        "no fault: 200000 ms",
        *(f"s{n}: cuts g{n}, 201500 ms; backup g{n + 1}, 201000 ms" for n in range(199)),
        "s199: cuts g199, 201500 ms; no backup",
        "CHECK: 0 of 200 sections have no group",
    ]


def checks_a_long_chain_whose_groups_wrap_around_its_last_section_but_one():
    names = list(chain(200))
    write_mill("mill.json", paper_mill(chain(200), [names[:198] + names[199:]] * 200))
    assert run(["--check"], 5)[2:] == [
        *(f"s{n}: no group, {200 - n} left running" for n in range(199)),
        "s199: cuts g0, 201500 ms; backup g1, 202000 ms",
        "CHECK: 199 of 200 sections have no group",
    ]


def drills_hundreds_of_dead_switches():
    names = list(chain(3000))
    write_mill("mill.json", paper_mill(chain(3000), [names[:10 * (n + 1)] for n in range(300)]))
    assert run(["--drill", "--silent", "s0", *(f"--dead=g{n}" for n in range(299))], 5)[3:] == [
        *(f"{2000 + 500 * n} ISOLATE g{n}" for n in range(300)),
        "",
        *(f"{name}: isolated by g299" for name in names),
        "DRILL: would end in an alarm at 152000 ms",
    ]


def checks_a_long_chain_with_every_other_section_locked_out():
    # Each group wraps around a locked-out section.
    write_mill("mill.json", paper_mill(chain(200), [[f"s{n}", f"s{n + 2}"] for n in range(0, 198, 2)]))
    lines = run(["--check", *(f"--locked-out=s{n}" for n in range(1, 200, 2))], 4)
    assert lines[1] == "no fault: 100000 ms"
    assert lines[2] == "s0: cuts g0, 100500 ms; no backup"
    assert lines[3:-1:2] == [f"s{n}: locked out" for n in range(1, 200, 2)]
    assert lines[-1] == "CHECK: 0 of 200 sections have no group"


def gives_no_result_if_the_output_is_lost():
    write_mill("mill.json", paper_mill(chain(2), [["s0", "s1"]]))
    read_end, write_end = os.pipe()
    os.close(read_end)
    with open("/dev/full", "w") as full_disk:
        for option in ["--drill", "--check"]:
            run([option], 74, stdout=write_end)
            run([option], 74, stdout=full_disk)


def ends_at_any_signal():
    # The file comes through a pipe, to show when it has been read. Its addresses take seconds more.
    os.mkfifo("piped.json")
    mill = paper_mill(independent(10_000), [])
    give_each_its_own_address(mill)
    for option in ["--drill", "--check"]:
        for number in [signal.SIGINT, signal.SIGTERM, signal.SIGHUP]:
            process = subprocess.Popen([os.environ["PROGRAM"], option, "piped.json"],
                                       stdout=subprocess.PIPE, stderr=subprocess.PIPE,
                                       preexec_fn=lambda: signal.signal(number, signal.SIG_DFL))
            write_mill("piped.json", mill)
            time.sleep(0.1)
            process.send_signal(number)
            assert process.communicate(timeout=3) == (b"", b"") and process.returncode == -number


run_checks([
    checks_a_long_chain,
    checks_a_long_chain_whose_groups_wrap_around_its_last_section_but_one,
    drills_hundreds_of_dead_switches,
    checks_a_long_chain_with_every_other_section_locked_out,
    gives_no_result_if_the_output_is_lost,
    ends_at_any_signal,
])
