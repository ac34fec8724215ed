#!/usr/bin/env python3
"""Interrupts the built program when it's hard for it to report. Most of the time goes in waiting, so
each check runs its cases together."""
import asyncio
import os
import resource
import signal
import time

from plant import Plant, independent

SAFE = "SAFE: every section is stopped or isolated\n"


async def reports_on_standard_error_if_the_reader_stalls():
    plant = Plant(independent(1500), healthy_ms=5000)
    _, write_end = os.pipe()
    await plant.start(stdout=write_end)
    await plant.wait_for_orders(1500)
    await asyncio.sleep(1)
    signaled = time.monotonic()
    plant.process.send_signal(signal.SIGTERM)
    _, err = await plant.finish(0)
    assert 4.9 < time.monotonic() - signaled < 7
    assert err == "\n" + "".join(f"{name}: stopped\n" for name in plant.feeders) + SAFE, err[-500:]


_, most_files = resource.getrlimit(resource.RLIMIT_NOFILE)
resource.setrlimit(resource.RLIMIT_NOFILE, (min(most_files, 4096), most_files))
for check in [
    reports_on_standard_error_if_the_reader_stalls,
]:
    asyncio.run(asyncio.wait_for(check(), 50))
