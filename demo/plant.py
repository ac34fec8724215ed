"""Plays the devices in mill.json for ten seconds. Those that the arguments name never answer."""
import asyncio
import sys

CONFIRMATIONS = {"STOP": "STOPPED", "ISOLATE": "ISOLATED"}


async def answer(reader, writer):
    word, name = (await reader.readline()).decode().strip().split(" ", 1)
    if name not in sys.argv[1:]:
        await asyncio.sleep(0.2)
        writer.write(f"{CONFIRMATIONS[word]} {name}\n".encode())
    writer.close()


async def main():
    async with await asyncio.start_server(answer, "127.0.0.1", 7400):
        await asyncio.sleep(10)


asyncio.run(main())
