#!/usr/bin/env python3
"""Runs the built server with a full roster: 2,000 terminals, and 32 languages."""
import asyncio
import os
from datetime import datetime, timedelta

from harness import (
    AGENTS, LANGUAGES, REQUIRED, ask_at_once, minutes_ahead, open_floor, start_server, window_ahead,
)

SPARE = AGENTS - REQUIRED * len(LANGUAGES)
REQUESTS = 300
PLANNERS = 20


async def exercise(port):
    leader, terminals = await open_floor(port, language_counts=[1, 2, 2, 3, 32], timeout=120)
    assert (await leader.ask("ENROLL one-more l00")).startswith("ERR roster_full ")

    for day in range(1, 3_000):
        start = minutes_ahead(day * 24 * 60)
        assert await leader.ask(f"FORECAST l00 {start} 200 180") == "OK 14"
    assert await leader.ask(f"FORECAST l00 {start} 100000 7200 99 0") == "OK 201064"
    assert len(await leader.rows("FORECASTS l00")) == 3_000

    assert set(await ask_at_once(terminals, "SIGNIN")) == {"OK ready"}
    for state in ["call", "wrap", "ready"]:
        assert set(await ask_at_once(terminals, f"STATE {state}")) == {f"OK {state}"}

    rests = await ask_at_once(terminals[:REQUESTS], "REQUEST rest")
    assert sum(reply.startswith("OK break rest ") for reply in rests) == SPARE
    assert sum(reply.startswith("OK ready offered rest ") for reply in rests) == REQUESTS - SPARE
    assert await leader.rows("FLOOR") == [
        f"{language} required={REQUIRED} staffed={REQUIRED}" for language in LANGUAGES
    ]

    for command in ["OVERRIDE on", *(f"REQUIRE {language} {AGENTS}" for language in LANGUAGES)]:
        assert await leader.ask(command) == "OK"
    assert sum(row.endswith(" recalled") for row in await leader.rows("AGENTS")) == SPARE
    assert await leader.ask("OVERRIDE off") == "OK"
    for terminal, reply in zip(terminals, rests):
        if reply.startswith("OK break rest "):
            assert await terminal.ask("STATUS") == reply

    prayers = await ask_at_once(terminals[-REQUESTS:], "REQUEST prayer")
    assert all(reply.startswith(("OK break prayer ", "OK ready offered prayer ")) for reply in prayers)
    assert sum(row.endswith(" recalled") for row in await leader.rows("AGENTS")) == SPARE
    assert any(" open " in row for row in await leader.rows("REPORT"))

    await book_ahead(leader, terminals[REQUESTS : REQUESTS + PLANNERS])
    await lengthen(leader)
    await book_ahead(leader, [terminals[REQUESTS + PLANNERS]], already_booked=6 * PLANNERS)


async def prayer_ends(leader):
    rows = [row for row in await leader.rows("AGENTS") if " break prayer " in row]
    return {row.split()[0]: datetime.fromisoformat(row.split("until=")[1]) for row in rows}


async def lengthen(leader):
    """Sets the longest lengths, while many agents are at prayer."""
    ends = await prayer_ends(leader)
    assert ends
    for kind in ["meal", "prayer"]:
        assert await ask_at_once([leader], f"LENGTH {kind} 60") == ["OK"]
    later_ends = {name: end + timedelta(minutes=50) for name, end in ends.items()}
    assert await prayer_ends(leader) == later_ends


async def book_ahead(leader, terminals, already_booked=0):
    """Fills each terminal's plan, from the longest windows and as far ahead as they go."""
    for window in [window_ahead(3, 7), window_ahead(8, 12)]:
        for kind in ["meal", "prayer", "rest"]:
            replies = await ask_at_once(terminals, f"BOOK {kind} {window}")
            assert all(reply.startswith(f"OK ready booked {kind} ") for reply in replies)

    assert (await terminals[0].ask("BOOK prayer now now")).startswith("ERR plan_full ")
    assert len(await leader.rows("PLAN")) == already_booked + 6 * len(terminals)


def main():
    with start_server(os.environ["PROGRAM"], os.environ["PORT"]) as (server, port):
        asyncio.run(exercise(port))
        assert all(entry.stat().st_mode & 0o077 == 0 for entry in os.scandir("data"))
        server.terminate()
        assert server.wait(timeout=30) == 0


main()
