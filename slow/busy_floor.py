#!/usr/bin/env python3
"""A full floor books its meals at once, and nobody who waits for the desk is signed out.

It takes several minutes. After `stet build`, run `slow/busy_floor.py tmp/main`.
"""
import asyncio
import os
import random
import resource
import subprocess
import sys
import tempfile
import time

AGENTS = 2_000
AT_PRAYER = 10
LANGUAGES = [f"l{i:02}" for i in range(32)]
LEADER_TOKEN = "0123456789abcdef0123456789abcdef"


class Client:
    longest_wait = 0

    @classmethod
    async def connect(cls, port, greeting):
        client = cls()
        client.reader, client.writer = await asyncio.open_connection("127.0.0.1", port)
        client.waiting = asyncio.Lock()
        reply = await client.ask(greeting)
        assert reply.startswith("OK"), reply
        return client

    async def line(self):
        return (await self.reader.readline()).decode().strip()

    async def ask(self, line):
        async with self.waiting:
            started = time.monotonic()
            self.writer.write(f"{line}\n".encode())
            while (reply := await self.line()).startswith("NOW "):
                pass
            self.longest_wait = max(self.longest_wait, time.monotonic() - started)
            return reply

    async def rows(self, query):
        count = int((await self.ask(query)).removeprefix("OK "))
        return [await self.line() for _ in range(count)]

    async def keep_in_touch(self, second):
        while True:
            await asyncio.sleep(60 - (time.time() - second) % 60)
            if not self.waiting.locked():
                await self.ask("STATUS")


def minutes_ahead(minutes):
    return time.strftime("%Y-%m-%dT%H:%M:00Z", time.gmtime(time.time() + minutes * 60))


async def ask_at_once(terminals, line):
    return await asyncio.gather(*(terminal.ask(line) for terminal in terminals))


async def exercise(port):
    leader = await Client.connect(port, f"LEADER {LEADER_TOKEN}")
    for language in LANGUAGES:
        assert await leader.ask(f"FORECAST {language} now 1080 180") == "OK 60"
    assert await leader.ask("LENGTH meal 60") == "OK"

    rng = random.Random(1)
    terminals, keeping_in_touch = [], []
    for i in range(AGENTS):
        speaks = ",".join(rng.sample(LANGUAGES, rng.randint(1, 3)))
        token = (await leader.ask(f"ENROLL a{i} {speaks}")).removeprefix("OK ")
        terminal = await Client.connect(port, f"AGENT a{i} {token}")
        assert await terminal.ask("SIGNIN") == "OK ready"
        terminals.append(terminal)
        keeping_in_touch.append(asyncio.create_task(terminal.keep_in_touch(rng.randrange(60))))

    prayer = minutes_ahead(100)
    replies = await ask_at_once(terminals[:AT_PRAYER], f"BOOK prayer {prayer} {prayer}")
    assert all(reply.startswith("OK ready booked prayer ") for reply in replies)

    await asyncio.sleep(60)
    window = f"{minutes_ahead(3 * 60)} {minutes_ahead(7 * 60)}"
    replies = await ask_at_once(terminals[AT_PRAYER:], f"BOOK meal {window}")

    await asyncio.sleep(70)  # Each terminal sends STATUS again, and the desk settles.
    refused = sum(not reply.startswith("OK ready booked meal ") for reply in replies)
    out = sum(row.endswith(" out") for row in await leader.rows("AGENTS"))
    booked = len(await leader.rows("PLAN"))
    longest_wait = max(terminal.longest_wait for terminal in terminals)
    print(f"{refused} refused, {out} signed out, {booked} booked; waits of up to {longest_wait:.0f} s")
    assert (refused, out, booked) == (0, 0, AGENTS)


def main():
    _, most_files = resource.getrlimit(resource.RLIMIT_NOFILE)
    resource.setrlimit(resource.RLIMIT_NOFILE, (most_files, most_files))
    with tempfile.TemporaryDirectory() as folder:
        server = subprocess.Popen(
            [os.path.abspath(sys.argv[1]), "--listen", "127.0.0.1:0"],
            cwd=folder,
            env={**os.environ, "LEADERS": f"mona:{LEADER_TOKEN}"},
            stdout=subprocess.PIPE,
        )
        try:
            port = int(server.stdout.readline().rsplit(b":", 1)[1])
            asyncio.run(asyncio.wait_for(exercise(port), timeout=30 * 60))
        finally:
            server.kill()
            server.wait()


main()
