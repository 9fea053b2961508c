#!/usr/bin/env python3
"""Runs the built server on real sockets: many reports, a kill, a renaming and its undoing,
every page and the largest datagram.

For a longer run, pass the number of listeners, up to 32400.
"""
import os
import sys
import time
from pathlib import Path

from harness import SQUARES, beacon, report, running, stamp

LISTENERS = SQUARES[: int(sys.argv[1]) if len(sys.argv) > 1 else 200]
NOW = int(time.time())

# Each listener has one opening that ended yesterday, and one that's current.
PAST = [NOW - 86400 + 7200 * i for i in range(5)]
CURRENT = [NOW - 3600 * i for i in reversed(range(5))]

# ALPHA is renamed to the first of these, and has the rest as the most former names it may.
NAMES = [str(n) * 32 for n in range(8)] + ["ALPHA"]


def send_reports(server, expected_reply, times, names=("ALPHA",)):
    reports = [
        report(square, second, names[n % len(names)])
        for second in times
        for n, square in enumerate(LISTENERS)
    ]
    began = time.monotonic()
    server.expect_each(reports, expected_reply)
    print(f"{len(reports)} times {expected_reply.strip()} in {time.monotonic() - began:.1f} s")


def check_openings(server, query, times):
    began, found = time.monotonic(), []
    for _, reply in server.follow(query):
        head, *lines = reply.splitlines()
        found += lines[: int(head.removeprefix("OK "))]
    summary = f"{stamp(times[0])} {stamp(times[-1])} {times[-1] - times[0]} {len(times)} -9"
    assert sorted(found) == [f"FN31 {square} 20m {summary}" for square in LISTENERS], query
    print(f"{len(found)} {query} openings in {time.monotonic() - began:.1f} s")


def check_largest_datagram(server):
    server.send("PAST".ljust(65507))  # This is over the limit, so it gets no reply.
    assert server.ask("PAST AA00 AA00 2m") == "OK 0\n"


def check_data_is_private():
    paths = [Path("data"), *Path("data").rglob("*")]
    assert any(path.is_file() for path in paths), "nothing was saved"
    for path in paths:
        assert path.stat().st_mode & 0o077 == 0, f"other users can reach {path}"


os.umask(0)  # So only the server's own choice of modes can keep its data private.

# Each of these but the last ends in a kill.
with running([beacon()]) as server:
    send_reports(server, "OK\n", PAST)

with running([beacon()]) as server:
    send_reports(server, "DUPLICATE\n", PAST)

with running([beacon(NAMES[0], former_names=NAMES[1:])]) as server:
    send_reports(server, "DUPLICATE\n", PAST, NAMES)
    send_reports(server, "OK\n", CURRENT, NAMES)

with running([beacon()]) as server:
    send_reports(server, "DUPLICATE\n", PAST + CURRENT)
    check_openings(server, "CURRENT", CURRENT)
    check_openings(server, "PAST", PAST)
    check_largest_datagram(server)
    server.stop()

check_data_is_private()
