#!/usr/bin/env python3
"""A full floor books its meals at once, and nobody who waits for the desk is signed out.

It takes several minutes. After `stet build`, run `slow/busy_floor.py tmp/main`.
"""
import asyncio
import pathlib
import random
import sys
import tempfile
import time

sys.path.insert(0, str(pathlib.Path(__file__).resolve().parent.parent / "test"))
from harness import AGENTS, ask_at_once, minutes_ahead, open_floor, start_server, window_ahead

AT_PRAYER = 10


async def keep_in_touch(terminal, second):
    while True:
        await asyncio.sleep(60 - (time.time() - second) % 60)
        if not terminal.waiting.locked():
            await terminal.ask("STATUS")


async def exercise(port):
    leader, terminals = await open_floor(port, language_counts=[1, 2, 3])
    assert await leader.ask("LENGTH meal 60") == "OK"

    rng = random.Random(1)
    keeping_in_touch = []
    for terminal in terminals:
        assert await terminal.ask("SIGNIN") == "OK ready"
        keeping_in_touch.append(asyncio.create_task(keep_in_touch(terminal, rng.randrange(60))))

    prayer = minutes_ahead(100)
    replies = await ask_at_once(terminals[:AT_PRAYER], f"BOOK prayer {prayer} {prayer}")
    assert all(reply.startswith("OK ready booked prayer ") for reply in replies)

    await asyncio.sleep(60)
    replies = await ask_at_once(terminals[AT_PRAYER:], f"BOOK meal {window_ahead(3, 7)}")

    await asyncio.sleep(70)  # Each terminal sends STATUS again, and the desk settles.
    refused = sum(not reply.startswith("OK ready booked meal ") for reply in replies)
    out = sum(row.endswith(" out") for row in await leader.rows("AGENTS"))
    booked = len(await leader.rows("PLAN"))
    longest_wait = max(terminal.longest_wait for terminal in terminals)
    print(f"{refused} refused, {out} signed out, {booked} booked; waits of up to {longest_wait:.0f} s")
    assert (refused, out, booked) == (0, 0, AGENTS)


def main():
    with tempfile.TemporaryDirectory() as folder:
        with start_server(sys.argv[1], folder=folder) as (_, port):
            asyncio.run(asyncio.wait_for(exercise(port), timeout=30 * 60))


main()
