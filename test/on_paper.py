#!/usr/bin/env python3
"""Runs the built program's drills and checks on large machines, and with output that can't be written.
Every device's address is one real socket, which must never be dialed."""
import json
import os
import resource
import select
import signal
import socket
import subprocess
import time

listener = socket.create_server(("127.0.0.1", 0))
address = f"127.0.0.1:{listener.getsockname()[1]}"


def write_mill(feeders, groups):
    sections = [dict(name=name, fed_by=fed_by, controller=address, timeout_ms=1000)
                for name, fed_by in feeders.items()]
    groups = [dict(name=f"g{number}", sections=members, switch=address, timeout_ms=500)
              for number, members in enumerate(groups)]
    with open("mill.json", "w") as file:
        json.dump(dict(sections=sections, groups=groups), file)


def chain(length):
    return {f"s{i}": [f"s{i - 1}"] if i else [] for i in range(length)}


def cpu_seconds_of_finished_runs():
    usage = resource.getrusage(resource.RUSAGE_CHILDREN)
    return usage.ru_utime + usage.ru_stime


def run(options, exit_code, stdout=subprocess.PIPE):
    before = cpu_seconds_of_finished_runs()
    done = subprocess.run([os.environ["PROGRAM"], *options, "mill.json"], stdout=stdout,
                          stderr=subprocess.PIPE, text=True, timeout=50)
    assert done.returncode == exit_code, (done.returncode, done.stderr)
    assert not select.select([listener], [], [], 0)[0], "a device was contacted"
    seconds = cpu_seconds_of_finished_runs() - before
    assert seconds < 3, f"it took {seconds:.0f} s of CPU time"
    return (done.stdout or "").splitlines()


def checks_a_long_chain():
    # Group n holds the sections up to n, so the next group is its backup.
    names = list(chain(200))
    write_mill(chain(200), [names[:n + 1] for n in range(200)])
    assert run(["--check"], 4) == [
        "CHECK: no device is contacted",
        "no fault: 200000 ms",
        *(f"s{n}: cuts g{n}, 201500 ms; backup g{n + 1}, 201000 ms" for n in range(199)),
        "s199: cuts g199, 201500 ms; no backup",
        "CHECK: 0 of 200 sections have no group",
    ]


def checks_a_long_chain_whose_groups_wrap_around_its_last_section_but_one():
    names = list(chain(200))
    write_mill(chain(200), [names[:198] + names[199:]] * 200)
    assert run(["--check"], 5)[2:] == [
        *(f"s{n}: no group, {200 - n} left running" for n in range(199)),
        "s199: cuts g0, 201500 ms; backup g1, 202000 ms",
        "CHECK: 199 of 200 sections have no group",
    ]


def drills_hundreds_of_dead_switches():
    names = list(chain(3000))
    write_mill(chain(3000), [names[:10 * (n + 1)] for n in range(300)])
    assert run(["--drill", "--silent", "s0", *(f"--dead=g{n}" for n in range(299))], 5)[3:] == [
        *(f"{2000 + 500 * n} ISOLATE g{n}" for n in range(300)),
        "",
        *(f"{name}: isolated by g299" for name in names),
        "DRILL: would end in an alarm at 152000 ms",
    ]


def checks_a_long_chain_with_every_other_section_locked_out():
    # Each group wraps around a locked-out section.
    write_mill(chain(200), [[f"s{n}", f"s{n + 2}"] for n in range(0, 198, 2)])
    lines = run(["--check", *(f"--locked-out=s{n}" for n in range(1, 200, 2))], 4)
    assert lines[1] == "no fault: 100000 ms"
    assert lines[2] == "s0: cuts g0, 100500 ms; no backup"
    assert lines[3:-1:2] == [f"s{n}: locked out" for n in range(1, 200, 2)]
    assert lines[-1] == "CHECK: 0 of 200 sections have no group"


def gives_no_result_if_the_output_is_lost():
    write_mill(chain(2), [["s0", "s1"]])
    read_end, write_end = os.pipe()
    os.close(read_end)
    with open("/dev/full", "w") as full_disk:
        for option in ["--drill", "--check"]:
            run([option], 74, stdout=write_end)
            run([option], 74, stdout=full_disk)


def ends_at_any_signal():
    # The file comes through a pipe, to show when it has been read. Its addresses take seconds more.
    os.mkfifo("piped.json")
    sections = [dict(name=f"s{n}", fed_by=[], controller=f"127.1.{n // 250}.{n % 250}:1", timeout_ms=1)
                for n in range(10_000)]
    for option in ["--drill", "--check"]:
        for number in [signal.SIGINT, signal.SIGTERM, signal.SIGHUP]:
            process = subprocess.Popen([os.environ["PROGRAM"], option, "piped.json"],
                                       stdout=subprocess.PIPE, stderr=subprocess.PIPE,
                                       preexec_fn=lambda: signal.signal(number, signal.SIG_DFL))
            with open("piped.json", "w") as pipe:
                json.dump(dict(sections=sections, groups=[]), pipe)
            time.sleep(0.1)
            process.send_signal(number)
            assert process.communicate(timeout=3) == (b"", b"") and process.returncode == -number


checks_a_long_chain()
checks_a_long_chain_whose_groups_wrap_around_its_last_section_but_one()
drills_hundreds_of_dead_switches()
checks_a_long_chain_with_every_other_section_locked_out()
gives_no_result_if_the_output_is_lost()
ends_at_any_signal()
