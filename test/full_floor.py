#!/usr/bin/env python3
"""Runs the built server with a full roster: 2,000 terminals, and 32 languages."""
import os
import random
import resource
import socket
import subprocess
import time
from datetime import datetime, timedelta

AGENTS = 2_000
LANGUAGES = [f"l{i:02}" for i in range(32)]
REQUIRED = 60  # in each language
SPARE = AGENTS - REQUIRED * len(LANGUAGES)
REQUESTS = 300
PLANNERS = 20
LEADER_TOKEN = "0123456789abcdef0123456789abcdef"
PORT = int(os.environ["PORT"])


class Client:
    def __init__(self, greeting):
        self.socket = socket.create_connection(("127.0.0.1", PORT), timeout=120)
        self.lines = self.socket.makefile()
        assert self.ask(greeting).startswith("OK")

    def send(self, line):
        self.socket.sendall(f"{line}\n".encode())

    def reply(self):
        return next(line for line in self.lines if not line.startswith("NOW ")).strip()

    def ask(self, line):
        self.send(line)
        return self.reply()

    def rows(self, query):
        count = int(self.ask(query).removeprefix("OK "))
        return [next(self.lines).strip() for _ in range(count)]


def ask_at_once(clients, line):
    started = time.monotonic()
    for client in clients:
        client.send(line)
    replies = [client.reply() for client in clients]
    print(f"{len(clients)} x {line}: {time.monotonic() - started:.2f} s")
    return replies


def exercise():
    leader = Client(f"LEADER {LEADER_TOKEN}")
    for language in LANGUAGES:
        assert leader.ask(f"FORECAST {language} now 1080 180") == f"OK {REQUIRED}"

    for day in range(1, 3_000):
        start = time.strftime("%Y-%m-%dT%H:%M:00Z", time.gmtime(time.time() + day * 86_400))
        assert leader.ask(f"FORECAST l00 {start} 200 180") == "OK 14"
    assert leader.ask(f"FORECAST l00 {start} 100000 7200 99 0") == "OK 201064"
    assert len(leader.rows("FORECASTS l00")) == 3_000

    rng = random.Random(1)
    terminals = []
    for i in range(AGENTS):
        speaks = ",".join(rng.sample(LANGUAGES, rng.choice([1, 2, 2, 3, 32])))
        token = leader.ask(f"ENROLL a{i} {speaks}").removeprefix("OK ")
        terminals.append(Client(f"AGENT a{i} {token}"))
    assert leader.ask("ENROLL one-more l00").startswith("ERR roster_full ")

    assert set(ask_at_once(terminals, "SIGNIN")) == {"OK ready"}
    for state in ["call", "wrap", "ready"]:
        assert set(ask_at_once(terminals, f"STATE {state}")) == {f"OK {state}"}

    rests = ask_at_once(terminals[:REQUESTS], "REQUEST rest")
    assert sum(reply.startswith("OK break rest ") for reply in rests) == SPARE
    assert sum(reply.startswith("OK ready offered rest ") for reply in rests) == REQUESTS - SPARE
    assert leader.rows("FLOOR") == [
        f"{language} required={REQUIRED} staffed={REQUIRED}" for language in LANGUAGES
    ]

    for command in ["OVERRIDE on", *(f"REQUIRE {language} {AGENTS}" for language in LANGUAGES)]:
        assert leader.ask(command) == "OK"
    assert sum(row.endswith(" recalled") for row in leader.rows("AGENTS")) == SPARE
    assert leader.ask("OVERRIDE off") == "OK"
    for terminal, reply in zip(terminals, rests):
        if reply.startswith("OK break rest "):
            assert terminal.ask("STATUS") == reply

    prayers = ask_at_once(terminals[-REQUESTS:], "REQUEST prayer")
    assert all(reply.startswith(("OK break prayer ", "OK ready offered prayer ")) for reply in prayers)
    assert sum(row.endswith(" recalled") for row in leader.rows("AGENTS")) == SPARE
    assert any(" open " in row for row in leader.rows("REPORT"))

    book_ahead(leader, terminals[REQUESTS : REQUESTS + PLANNERS])
    lengthen(leader)
    book_ahead(leader, [terminals[REQUESTS + PLANNERS]], already_booked=6 * PLANNERS)


def prayer_ends(leader):
    rows = [row for row in leader.rows("AGENTS") if " break prayer " in row]
    return {row.split()[0]: datetime.fromisoformat(row.split("until=")[1]) for row in rows}


def lengthen(leader):
    """Sets the longest lengths, while many agents are at prayer."""
    ends = prayer_ends(leader)
    assert ends
    for kind in ["meal", "prayer"]:
        assert ask_at_once([leader], f"LENGTH {kind} 60") == ["OK"]
    assert prayer_ends(leader) == {name: end + timedelta(minutes=50) for name, end in ends.items()}


def book_ahead(leader, terminals, already_booked=0):
    """Fills each terminal's plan, from the longest windows and as far ahead as they go."""
    now = time.time()
    for hours in [(3, 7), (8, 12)]:
        window = [time.strftime("%Y-%m-%dT%H:%M:00Z", time.gmtime(now + h * 3_600)) for h in hours]
        for kind in ["meal", "prayer", "rest"]:
            replies = ask_at_once(terminals, f"BOOK {kind} {' '.join(window)}")
            assert all(reply.startswith(f"OK ready booked {kind} ") for reply in replies)

    assert terminals[0].ask("BOOK prayer now now").startswith("ERR plan_full ")
    assert len(leader.rows("PLAN")) == already_booked + 6 * len(terminals)


def main():
    _, most_files = resource.getrlimit(resource.RLIMIT_NOFILE)
    resource.setrlimit(resource.RLIMIT_NOFILE, (most_files, most_files))
    server = subprocess.Popen(
        [os.environ["PROGRAM"], "--listen", f"127.0.0.1:{PORT}"],
        env={**os.environ, "LEADERS": f"mona:{LEADER_TOKEN}"},
        stdout=subprocess.PIPE,
    )
    try:
        assert server.stdout.readline().startswith(b"listening on ")
        exercise()
        assert all(entry.stat().st_mode & 0o077 == 0 for entry in os.scandir("data"))
        server.terminate()
        assert server.wait(timeout=30) == 0
    finally:
        server.kill()


main()
