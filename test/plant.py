"""Plays a mill's devices on a real socket, and runs the built program against them."""
import asyncio
import itertools
import os
from asyncio.subprocess import PIPE

from mills import make_mill, write_mill

file_numbers = itertools.count()


class Plant:
    """Confirms every order after `delay` seconds, apart from those in `ignored`, and those in `held`,
    which wait until every ignored order has had its retry and timed out. An ignored order's timeout
    is `timeout_ms`, and any other's is `healthy_ms`."""

    def __init__(self, feeders, groups=None, ignored=(), timeout_ms=60_000, held=(), delay=0,
                 healthy_ms=60_000, host="127.0.0.1"):
        self.delay, self.healthy_ms, self.host = delay, healthy_ms, host
        self.feeders, self.groups = feeders, groups or {}
        self.ignored, self.timeout_ms, self.held = set(ignored), timeout_ms, held
        self.orders, self.halted, self.out_of_turn = [], set(), []
        self.unanswered = {}

    async def answer(self, reader, writer):
        order = (await reader.readline()).decode().strip()
        self.orders.append(order)
        word, name = order.split(" ", 1)
        members = {name} if word == "STOP" else set(self.groups[name])
        if any(f not in self.halted and f not in members for m in members for f in self.feeders[m]):
            self.out_of_turn.append(order)
        if order in self.ignored:
            self.unanswered[order] = writer
            try:
                await reader.read()
            except ConnectionError:
                pass
        else:
            if order in self.held:
                await asyncio.sleep(3 * self.timeout_ms / 1000)
            if self.delay:
                await asyncio.sleep(self.delay)
            self.halted |= members
            writer.write(f"{'STOPPED' if word == 'STOP' else 'ISOLATED'} {name}\r\n".encode())
        writer.close()

    async def start(self, stdout=PIPE, stderr=PIPE, arguments=(), edit_file=None, is_piped=False,
                    **options):
        """If the mill's file `is_piped`, this returns once the program has read all of it."""
        self.server = await asyncio.start_server(self.answer, "127.0.0.1", 0, backlog=4096)
        address = f"{self.host}:{self.server.sockets[0].getsockname()[1]}"
        path = f"mill{next(file_numbers)}.json"
        mill = make_mill(self.feeders, self.groups, address,
                         lambda order: self.timeout_ms if order in self.ignored else self.healthy_ms)
        if edit_file:
            edit_file(mill)
        if is_piped:
            os.mkfifo(path)
        else:
            write_mill(path, mill)
        self.process = await asyncio.create_subprocess_exec(
            os.environ["PROGRAM"], *arguments, path, stdout=stdout, stderr=stderr, **options)
        if is_piped:
            await asyncio.to_thread(write_mill, path, mill)
            while has_reader(path):
                await asyncio.sleep(0.001)

    async def wait_for_orders(self, count):
        while len(self.orders) < count:
            await asyncio.sleep(0.01)

    async def finish(self, exit_code):
        out, err = ((text or b"").decode() for text in await self.process.communicate())
        self.server.close()
        assert self.process.returncode == exit_code, (self.process.returncode, err[-500:])
        assert not self.out_of_turn, self.out_of_turn
        return out, err


def has_reader(fifo):
    try:
        os.close(os.open(fifo, os.O_WRONLY | os.O_NONBLOCK))
        return True
    except OSError:
        return False
