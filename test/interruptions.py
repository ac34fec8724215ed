#!/usr/bin/env python3
"""Interrupts the built program when it's hard for it to report. Most of the time goes in waiting, so
each check runs its cases together."""
import asyncio
import contextlib
import os
import random
import resource
import signal
import socket
import time
from asyncio.subprocess import PIPE

from harness import run_checks
from mills import chain, give_each_its_own_address, independent
from plant import Device, Plant, silent

SAFE = "SAFE: every section is stopped or isolated\n"
INTERRUPTED = "INTERRUPTED: the machine is NOT confirmed safe\n"
ALARM = "ALARM: the machine is NOT confirmed safe\n"


async def reports_on_standard_error_if_the_reader_stalls():
    plant = Plant(independent(1500), default=Device(timeout_ms=5000))
    _, write_end = os.pipe()
    await plant.start(stdout=write_end)
    await plant.wait_for_orders(1500)
    await asyncio.sleep(1)
    signaled = time.monotonic()
    plant.process.send_signal(signal.SIGTERM)
    _, err = await plant.finish(0)
    assert 4.9 < time.monotonic() - signaled < 7
    assert err == "\n" + "".join(f"{name}: stopped\n" for name in plant.feeders) + SAFE, err[-500:]


def read_pipe():
    return PIPE


def unread_pipe():
    return os.pipe()[1]


def full_pipe():
    write_end = unread_pipe()
    os.set_blocking(write_end, False)
    with contextlib.suppress(BlockingIOError):
        while True:
            os.write(write_end, b"x" * 4096)
    os.set_blocking(write_end, True)
    return write_end


def closed_pipe():
    read_end, write_end = os.pipe()
    os.close(read_end)
    return write_end


def unread_terminal():
    return os.openpty()[1]


def unread_socket():
    return [end.detach() for end in socket.socketpair()][1]


def full_disk():
    return os.open("/dev/full", os.O_WRONLY)


STALLED = [unread_pipe, full_pipe, unread_terminal, unread_socket]
BROKEN = [closed_pipe, full_disk]


async def start_wordy_run(stdout, stderr, exit_code, **options):
    """Returns once all is quiet, with a plant and the report that an interruption should then give.
    That's too long for any buffer, even a pipe that the program enlarges."""
    names = [f"s{n}" + "x" * 40_000 for n in range(30)]
    reel = {0: Device(), 1: Device(is_silent=True, timeout_ms=50), 3: Device(is_silent=True)}[exit_code]
    plant = Plant({**{name: [] for name in names}, "reel": names}, devices={"STOP reel": reel})
    await plant.start(stdout=stdout(), stderr=stderr(), **options)
    await plant.wait_for_orders(30)
    await asyncio.sleep(2)
    ending = {0: "stopped\n" + SAFE, 1: "silent, no group qualifies\n" + ALARM,
              3: "told to stop, unconfirmed\n" + INTERRUPTED}[exit_code]
    return plant, "\n" + "".join(f"{name}: stopped\n" for name in names) + "reel: " + ending


async def expect_report_in_time(stdout, stderr, exit_code, **options):
    plant, report = await start_wordy_run(stdout, stderr, exit_code, **options)
    signaled = time.monotonic()
    if plant.process.returncode is None:  # If nothing is stalled, it may have ended.
        plant.process.send_signal(signal.SIGTERM)
    watchdog = asyncio.get_running_loop().call_later(15, plant.process.kill)
    out, err = await plant.finish(exit_code)
    watchdog.cancel()
    seconds = time.monotonic() - signaled
    case = (stdout.__name__, stderr.__name__, exit_code, seconds, err[-200:])
    if stdout is read_pipe:
        assert out.endswith(report) and err == "" and seconds < 3, case
    elif stderr is read_pipe and stdout in STALLED:
        assert err == report and 4.9 < seconds < 7, case
    elif stderr is read_pipe:
        assert err.endswith(report) and seconds < 3, case
    else:
        assert seconds < 11, case


async def reports_on_whichever_output_works_and_ends_in_time():
    outputs = [read_pipe, *STALLED, *BROKEN]
    await asyncio.gather(
        *(expect_report_in_time(stdout, stderr, 0) for stdout in outputs for stderr in outputs),
        *(expect_report_in_time(stdout, stderr, exit_code)
          for stdout in outputs for stderr in [read_pipe, full_pipe] for exit_code in [1, 3]),
        # Stet's own warning about open files is stalled too.
        expect_report_in_time(full_pipe, full_pipe, 0,
                              preexec_fn=lambda: resource.setrlimit(resource.RLIMIT_NOFILE, (24, 24))),
    )


async def ends_sooner_at_a_second_ctrl_c():
    plant, _ = await start_wordy_run(unread_pipe, read_pipe, 3)
    for _ in range(2):
        await asyncio.sleep(0.5)
        plant.process.send_signal(signal.SIGINT)
    await asyncio.wait_for(plant.finish(-signal.SIGINT), 3)


async def reports_when_interrupted_before_the_first_order():
    plant = Plant(chain(3000), {f"g{n}": [f"s{n}"] for n in range(3000)})
    await plant.start(edit_file=give_each_its_own_address, is_piped=True)
    await asyncio.sleep(1)
    plant.process.send_signal(signal.SIGINT)
    out, err = await plant.finish(3)
    assert out.endswith("".join(f"s{n}: not told to stop\n" for n in range(3000)) + INTERRUPTED)
    assert err == "" and not plant.orders


async def start_loading(length, mistake=None, **options):
    def edit_file(mill):
        give_each_its_own_address(mill)
        mill["sections"][-1].update(mistake or {})

    plant = Plant(chain(length), devices=silent(["STOP s0"]))
    await plant.start(edit_file=edit_file, is_piped=True, **options)
    return plant


async def reports_however_soon_after_the_file_is_read():
    rng = random.Random(1)
    for length, delay in [(length, delay) for length in [2, 100, 500, 2000] for delay in [0, 0.01, 0.1]]:
        locked_out = rng.sample(range(1, length), rng.randrange(min(length, 4)))
        plant = await start_loading(length, arguments=[f"--locked-out=s{n}" for n in locked_out])
        if rng.randrange(2):
            plant.process.send_signal(signal.SIGHUP)
        await asyncio.sleep(delay)
        plant.process.send_signal(rng.choice([signal.SIGINT, signal.SIGTERM]))
        out, err = await plant.finish(3)
        first, rest = out.split("\n\n")[1].split("\n", 1)
        assert rest == "".join(f"s{n}: {'locked out' if n in locked_out else 'not told to stop'}\n"
                               for n in range(1, length)) + INTERRUPTED and err == ""
        was_told = plant.orders or "section s0: told to stop" in out
        assert first == ("s0: told to stop, unconfirmed" if was_told else "s0: not told to stop")


async def refuses_a_mistake_despite_a_signal():
    for message, options in [
        ("headbox", dict(mistake=dict(fed_by=["headbox"]))),
        ("must be at least 1", dict(mistake=dict(timeout_ms=0))),
        ("isn't allowed here", dict(mistake=dict(speed=1))),
        ("headbox", dict(arguments=["--locked-out=headbox"])),
    ]:
        plant = await start_loading(2000, **options)
        if plant.process.returncode is None:
            plant.process.send_signal(signal.SIGTERM)
        out, err = await plant.finish(2)
        assert out == "" and message in err and not plant.orders


async def counts_the_loading_toward_a_stalled_readers_time():
    plant = await start_loading(4000, stdout=full_pipe())
    signaled = time.monotonic()
    plant.process.send_signal(signal.SIGTERM)
    _, err = await plant.finish(3)
    assert time.monotonic() - signaled < 6
    assert err == "\n" + "".join(f"s{n}: not told to stop\n" for n in range(4000)) + INTERRUPTED


async def ends_at_once_if_the_file_has_not_all_come():
    os.mkfifo("unfinished.json")
    for number in [signal.SIGINT, signal.SIGTERM]:
        process = await asyncio.create_subprocess_exec(
            os.environ["PROGRAM"], "unfinished.json", stdout=PIPE, stderr=PIPE)
        with open("unfinished.json", "wb", buffering=0) as pipe:
            pipe.write(b'{"sections": [')
            process.send_signal(number)
            assert await asyncio.wait_for(process.communicate(), 3) == (b"", b"")
        assert process.returncode == -number


run_checks([
    reports_on_standard_error_if_the_reader_stalls,
    reports_on_whichever_output_works_and_ends_in_time,
    ends_sooner_at_a_second_ctrl_c,
    reports_when_interrupted_before_the_first_order,
    reports_however_soon_after_the_file_is_read,
    refuses_a_mistake_despite_a_signal,
    counts_the_loading_toward_a_stalled_readers_time,
    ends_at_once_if_the_file_has_not_all_come,
])
