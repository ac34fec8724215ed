"""Plays a mill's devices on a real socket, and runs the built program against them."""
import asyncio
import itertools
import os
from asyncio.subprocess import PIPE
from dataclasses import dataclass

from mills import make_mill, write_mill

file_numbers = itertools.count()


@dataclass(frozen=True, kw_only=True)
class Device:
    """How a controller or a switch meets its order, and the timeout that the mill's file gives it."""
    is_silent: bool = False
    delay_ms: int = 0
    timeout_ms: int = 60_000


def silent(orders, *, timeout_ms=Device.timeout_ms):
    return {order: Device(is_silent=True, timeout_ms=timeout_ms) for order in orders}


class Plant:
    """`devices` maps an order, such as "STOP s0", to its Device. Any other order's is `default`."""

    def __init__(self, feeders, groups=None, *, devices=None, default=Device()):
        self.feeders, self.groups = feeders, groups or {}
        self.devices, self.default = devices or {}, default
        self.orders, self.halted, self.out_of_turn = [], set(), []
        self.unanswered = {}

    def device_for(self, order):
        return self.devices.get(order, self.default)

    async def answer(self, reader, writer):
        order = (await reader.readline()).decode().strip()
        self.orders.append(order)
        word, name = order.split(" ", 1)
        members = {name} if word == "STOP" else set(self.groups[name])
        if any(f not in self.halted and f not in members for m in members for f in self.feeders[m]):
            self.out_of_turn.append(order)
        device = self.device_for(order)
        if device.is_silent:
            self.unanswered[order] = writer
            try:
                await reader.read()
            except ConnectionError:
                pass
        else:
            if device.delay_ms:
                await asyncio.sleep(device.delay_ms / 1000)
            self.halted |= members
            writer.write(f"{'STOPPED' if word == 'STOP' else 'ISOLATED'} {name}\r\n".encode())
        writer.close()

    async def start(self, stdout=PIPE, stderr=PIPE, arguments=(), edit_file=None, is_piped=False,
                    host="127.0.0.1", **options):
        """If the mill's file `is_piped`, this returns once the program has read all of it."""
        self.server = await asyncio.start_server(self.answer, "127.0.0.1", 0, backlog=4096)
        address = f"{host}:{self.server.sockets[0].getsockname()[1]}"
        path = f"mill{next(file_numbers)}.json"
        mill = make_mill(self.feeders, self.groups, address, lambda order: self.device_for(order).timeout_ms)
        if edit_file:
            edit_file(mill)
        if is_piped:
            os.mkfifo(path)
        else:
            write_mill(path, mill)
        self.process = await asyncio.create_subprocess_exec(
            os.environ["PROGRAM"], *arguments, path, stdout=stdout, stderr=stderr, **options)
        if is_piped:
            await asyncio.to_thread(write_mill, path, mill)
            while has_reader(path):
                await asyncio.sleep(0.001)

    async def wait_for_orders(self, count):
        while len(self.orders) < count:
            await asyncio.sleep(0.01)

    async def finish(self, exit_code):
        out, err = ((text or b"").decode() for text in await self.process.communicate())
        self.server.close()
        assert self.process.returncode == exit_code, (self.process.returncode, err[-500:])
        assert not self.out_of_turn, self.out_of_turn
        return out, err


def has_reader(fifo):
    try:
        os.close(os.open(fifo, os.O_WRONLY | os.O_NONBLOCK))
        return True
    except OSError:
        return False
