"""Starts the built server and talks to it, for full_floor.py and slow/busy_floor.py."""
import asyncio
import contextlib
import os
import random
import resource
import subprocess
import time

AGENTS = 2_000
LANGUAGES = [f"l{i:02}" for i in range(32)]
REQUIRED = 60  # in each language
LEADER_TOKEN = "0123456789abcdef0123456789abcdef"


@contextlib.contextmanager
def start_server(program, port=0, folder=None):
    """Gives the server's process and its port, and kills it at the end."""
    _, most_files = resource.getrlimit(resource.RLIMIT_NOFILE)
    resource.setrlimit(resource.RLIMIT_NOFILE, (most_files, most_files))
    server = subprocess.Popen(
        [os.path.abspath(program), "--listen", f"127.0.0.1:{port}"],
        cwd=folder,
        env={**os.environ, "LEADERS": f"mona:{LEADER_TOKEN}"},
        stdout=subprocess.PIPE,
    )
    try:
        banner = server.stdout.readline()
        assert banner.startswith(b"listening on "), banner
        yield server, int(banner.rsplit(b":", 1)[1])
    finally:
        server.kill()
        server.wait()


class Client:
    """One connection, which gives up on a line after `timeout` seconds unless that's None."""

    def __init__(self, reader, writer, timeout):
        self.reader, self.writer, self.timeout = reader, writer, timeout
        self.waiting = asyncio.Lock()
        self.longest_wait = 0

    @classmethod
    async def connect(cls, port, greeting, timeout):
        client = cls(*await asyncio.open_connection("127.0.0.1", port), timeout)
        reply = await client.ask(greeting)
        assert reply.startswith("OK"), reply
        return client

    async def line(self):
        line = await asyncio.wait_for(self.reader.readline(), self.timeout)
        assert line, "the desk closed the connection"
        return line.decode().strip()

    async def ask(self, line):
        async with self.waiting:
            started = time.monotonic()
            self.writer.write(f"{line}\n".encode())
            while (reply := await self.line()).startswith("NOW "):
                pass
            self.longest_wait = max(self.longest_wait, time.monotonic() - started)
            return reply

    async def rows(self, query):
        count = int((await self.ask(query)).removeprefix("OK "))
        return [await self.line() for _ in range(count)]


async def ask_at_once(clients, line):
    started = time.monotonic()
    replies = await asyncio.gather(*(client.ask(line) for client in clients))
    print(f"{len(clients)} x {line}: {time.monotonic() - started:.2f} s")
    return replies


def minutes_ahead(minutes, now=None):
    return time.strftime("%Y-%m-%dT%H:%M:00Z", time.gmtime((now or time.time()) + minutes * 60))


def window_ahead(first_hour, last_hour):
    """Reads the clock once, so that a new minute can't make the window too long."""
    now = time.time()
    return f"{minutes_ahead(first_hour * 60, now)} {minutes_ahead(last_hour * 60, now)}"


async def open_floor(port, language_counts, timeout=None):
    """Forecasts every language, and enrolls a full roster whose terminals have yet to sign in.

    How many languages each speaks is drawn from `language_counts`. Returns the leader's client and
    the terminals.
    """
    leader = await Client.connect(port, f"LEADER {LEADER_TOKEN}", timeout)
    for language in LANGUAGES:
        assert await leader.ask(f"FORECAST {language} now 1080 180") == f"OK {REQUIRED}"

    rng = random.Random(1)
    terminals = []
    for i in range(AGENTS):
        speaks = ",".join(rng.sample(LANGUAGES, rng.choice(language_counts)))
        token = (await leader.ask(f"ENROLL a{i} {speaks}")).removeprefix("OK ")
        terminals.append(await Client.connect(port, f"AGENT a{i} {token}", timeout))
    return leader, terminals
