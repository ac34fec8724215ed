#!/usr/bin/env python3
"""Runs the built program against devices on real sockets: signals, pipes and a very large machine."""
import asyncio
import fcntl
import os
import random
import re
import resource
import signal
import termios

from harness import allow_few_files, cpu_seconds_of_finished_runs, run_checks
from mills import chain, independent
from plant import Device, Plant, silent


async def isolates_a_silent_section():
    plant = Plant(chain(4), {"wide": ["s1", "s2", "s3"], "narrow": ["s1", "s2"]},
                  devices=silent(["STOP s1"], timeout_ms=500))
    await plant.start()
    await plant.finish(0)
    assert plant.orders == ["STOP s0", "STOP s1", "STOP s1", "ISOLATE narrow", "STOP s3"]


async def reports_when_interrupted():
    for number in [signal.SIGINT, signal.SIGTERM]:
        plant = Plant(chain(3), devices=silent(["STOP s1"]))
        await plant.start()
        await plant.wait_for_orders(2)
        plant.process.send_signal(number)
        out, _ = await plant.finish(3)
        assert out.endswith("s0: stopped\ns1: told to stop, unconfirmed\ns2: not told to stop\n"
                            "INTERRUPTED: the machine is NOT confirmed safe\n"), out


async def outlasts_its_terminal():
    plant = Plant(chain(5), devices=silent(["STOP s1"]))
    keyboard, terminal = os.openpty()
    await plant.start(stdout=terminal, stderr=terminal, start_new_session=True,
                      preexec_fn=lambda: fcntl.ioctl(1, termios.TIOCSCTTY, 0))
    os.close(terminal)
    await plant.wait_for_orders(2)
    os.close(keyboard)
    await asyncio.sleep(0.2)
    plant.halted.add("s1")
    plant.unanswered["STOP s1"].write(b"STOPPED s1\n")
    await plant.finish(0)
    assert plant.orders == [f"STOP {name}" for name in chain(5)]


async def gives_no_order_while_the_report_waits_for_its_reader():
    # The pipe is full by the time of the signal, so the command is still there when the reply comes.
    plant = Plant(chain(3000), devices=silent(["STOP s2900"]))
    read_end, write_end = os.pipe()
    await plant.start(stdout=write_end)
    os.close(write_end)
    await plant.wait_for_orders(2901)
    plant.process.send_signal(signal.SIGINT)
    await asyncio.sleep(0.5)
    plant.unanswered["STOP s2900"].write(b"STOPPED s2900\n")
    await asyncio.sleep(0.5)
    assert plant.process.returncode is None
    with open(read_end) as pipe:
        out = await asyncio.to_thread(pipe.read)
    await plant.finish(3)
    assert len(plant.orders) == 2901
    assert "s2899: stopped\ns2900: told to stop, unconfirmed\ns2901: not told to stop\n" in out


async def outlasts_a_reader_that_stalls_and_then_leaves():
    for length, orders_before_closing in [(3000, 3000), (50, 0)]:
        plant = Plant(chain(length))
        read_end, write_end = os.pipe()
        await plant.start(stdout=write_end)
        os.close(write_end)
        await plant.wait_for_orders(orders_before_closing)
        os.close(read_end)
        _, err = await plant.finish(0)
        assert len(plant.halted) == length
        assert err.endswith("SAFE: every section is stopped or isolated\n"), err[-500:]


async def isolates_when_silent_sections_have_used_up_its_files():
    feeders = independent(40)
    plant = Plant(feeders, {"all": list(feeders)},
                  devices=silent([f"STOP {name}" for name in feeders], timeout_ms=500))
    await plant.start(preexec_fn=allow_few_files)
    await plant.finish(0)
    assert "ISOLATE all" in plant.orders


async def stops_more_sections_than_it_has_files():
    feeders = independent(150)
    for host in ["127.0.0.1", "localhost"]:
        plant = Plant(feeders, {"all": list(feeders)}, default=Device(delay_ms=100, timeout_ms=500))
        await plant.start(host=host, preexec_fn=allow_few_files)
        out, _ = await plant.finish(0)
        assert set(plant.orders) == {f"STOP {name}" for name in feeders}, len(plant.orders)
        assert out.split("\n\n")[1].count(": stopped\n") == 150


async def stops_a_very_large_machine_with_few_files_and_no_reader():
    for read_end, write_end in [os.pipe(), os.openpty()]:
        plant = Plant(independent(3000))
        await plant.start(stdout=write_end, preexec_fn=allow_few_files)
        os.close(write_end)
        await plant.wait_for_orders(3000)
        os.close(read_end)
        await plant.finish(0)
        assert len(plant.orders) == len(plant.halted) == 3000


async def outlasts_a_warning_about_files_that_nobody_can_read():
    plant = Plant(independent(150), default=Device(delay_ms=100))
    read_end, write_end = os.pipe()
    os.close(read_end)
    await plant.start(stdout=write_end, stderr=write_end, preexec_fn=allow_few_files)
    await plant.finish(0)
    assert len(plant.halted) == 150


async def sends_no_waiting_order_when_an_interruption_frees_files():
    feeders = independent(150)
    plant = Plant(feeders, {"all": list(feeders)}, devices=silent(f"STOP {name}" for name in feeders))
    await plant.start(preexec_fn=allow_few_files)
    await plant.wait_for_orders(40)
    await asyncio.sleep(0.25)
    sent = list(plant.orders)
    plant.process.send_signal(signal.SIGTERM)
    await asyncio.sleep(0.25)
    await plant.finish(3)
    assert plant.orders == sent and len(sent) < 64


async def stops_a_very_large_machine():
    # There are 300 lines of 10 sections, and the first section of every line is silent.
    lines = [[f"s{line}.{i}" for i in range(10)] for line in range(300)]
    feeders = {name: line[i - 1:i] if i else [] for line in lines for i, name in enumerate(line)}
    groups = {"all": list(feeders), **{f"g{n}": line[:2] for n, line in enumerate(lines)}}
    plant = Plant(feeders, groups, devices=silent([f"STOP {line[0]}" for line in lines], timeout_ms=2000))
    await plant.start()
    await plant.finish(0)
    assert len(plant.halted) == 3000 and len(plant.orders) == 300 * (2 + 1 + 8)
    assert "ISOLATE all" not in plant.orders


async def tries_group_after_group():
    # Only the largest of 300 nested groups has a working switch. With so few files, that order goes
    # out only if the others were hung up on.
    feeders = chain(3000)
    groups = {f"g{n}": list(feeders)[:10 * n] for n in range(300, 0, -1)}
    dead = [f"ISOLATE g{n}" for n in range(1, 300)]
    plant = Plant(feeders, groups, devices=silent(["STOP s0"] + dead, timeout_ms=10))
    await plant.start(preexec_fn=allow_few_files)
    out, _ = await plant.finish(1)
    assert re.findall(r"group (g\d+): told to isolate", out) == list(reversed(groups))
    assert out.count(" ALARM: ") == 299 and out.count(": isolated by g300\n") == 3000
    assert len(plant.halted) == 3000


async def stops_a_very_large_machine_around_its_locked_out_middle():
    # 1,000 wires feed 1,000 reels through a chain of 1,000 sections, all of which are locked out.
    wires, reels = ([f"{kind}{n}" for n in range(1000)] for kind in ["wire", "reel"])
    plant = Plant({**{name: [] for name in wires}, **chain(1000), "s0": wires,
                   **{name: ["s999"] for name in reels}})
    plant.halted |= set(chain(1000))
    await plant.start(arguments=[f"--locked-out={name}" for name in chain(1000)])
    out, _ = await plant.finish(0)
    assert sorted(plant.orders[:1000]) == sorted(f"STOP {name}" for name in wires)
    assert sorted(plant.orders[1000:]) == sorted(f"STOP {name}" for name in reels)
    assert out.count(": locked out\n") == 2 * 1000


async def expect_no_delay_from_silent_lines(lines, halls, dead_groups=()):
    """The first section of every line is silent. Each hall is a group of lines that shares a reel
    with a separate chain, so they all wait for that. The chain needs nothing from them. The switches
    of `dead_groups` never answer."""
    feeders = {name: line[i - 1:i] if i else [] for line in lines for i, name in enumerate(line)}
    feeders |= {**chain(200), "reel": ["s199"]}
    groups = {f"hall {number}": members + ["reel"] for number, members in enumerate(halls)}
    dead = {f"dead {number}": members for number, members in enumerate(dead_groups)}
    ignored = [f"STOP {line[0]}" for line in lines] + [f"ISOLATE {name}" for name in dead]

    # The chain doesn't begin until every ignored order has had its retry and timed out.
    devices = silent(ignored, timeout_ms=500) | {"STOP s0": Device(delay_ms=1500)}
    plant = Plant(feeders, groups | dead, devices=devices)
    before = cpu_seconds_of_finished_runs()
    await plant.start()
    out, _ = await plant.finish(1 if dead else 0)
    assert out.count(" ALARM: ") == len(dead)
    assert len(plant.halted) == len(feeders)

    # No order goes out while it computes. CPU time shows that, however busy this machine is.
    seconds = cpu_seconds_of_finished_runs() - before
    assert seconds < 8, f"{len(lines)} lines in {len(halls)} halls took {seconds:.0f} s of CPU time"


async def keeps_pace_while_a_large_group_waits():
    lines = [[f"s{line}.{i}" for i in range(10)] for line in range(300)]
    await expect_no_delay_from_silent_lines(lines, [sum(lines, [])])


async def keeps_pace_when_the_switch_of_every_line_fails():
    lines = [[f"s{line}.{i}" for i in range(3)] for line in range(1000)]
    await expect_no_delay_from_silent_lines(lines, [sum(lines, [])], dead_groups=lines)


async def keeps_pace_however_the_sections_are_grouped():
    rng = random.Random(1)
    for hall_count in [1, 2, 30, 300]:
        length = rng.choice([3, 5, 10])
        lines = [[f"s{line}.{i}" for i in range(length)] for line in range(3000 // length)]
        halls = [sum(lines[number::hall_count], []) for number in range(hall_count)]
        for members in halls:
            rng.shuffle(members)
        await expect_no_delay_from_silent_lines(lines, halls)


run_checks([
    isolates_a_silent_section,
    reports_when_interrupted,
    outlasts_its_terminal,
    gives_no_order_while_the_report_waits_for_its_reader,
    outlasts_a_reader_that_stalls_and_then_leaves,
    isolates_when_silent_sections_have_used_up_its_files,
    stops_more_sections_than_it_has_files,
    stops_a_very_large_machine_with_few_files_and_no_reader,
    outlasts_a_warning_about_files_that_nobody_can_read,
    sends_no_waiting_order_when_an_interruption_frees_files,
    stops_a_very_large_machine,
    tries_group_after_group,
    stops_a_very_large_machine_around_its_locked_out_middle,
    keeps_pace_while_a_large_group_waits,
    keeps_pace_when_the_switch_of_every_line_fails,
    keeps_pace_however_the_sections_are_grouped,
])
