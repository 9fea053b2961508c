#!/usr/bin/env python3
"""Checks that one report can join the most openings there can be: a week of a one-second beacon's.

It takes over a minute. Run it in an empty folder, with the built server in PROGRAM and a free PORT.
"""
import sys
import time
from pathlib import Path

sys.path.insert(0, str(Path(__file__).resolve().parent.parent / "test"))
from harness import beacon, report, running

BAND = "1234567890.12345"  # The longest band makes the longest index keys.
COUNT = 201_000  # This leaves half an hour before the earliest is too old.
NOW = int(time.time())

beacons = [
    beacon("QUICK", band=BAND, cycle_seconds=1),
    beacon("SLOW", band=BAND, cycle_seconds=365 * 86400),
]
with running(beacons, timeout=60) as server:
    server.expect_each([report("IO91", NOW - 3 * n, "QUICK", BAND) for n in range(COUNT)], "OK\n")

    began = time.monotonic()
    server.expect_each([report("IO91", NOW - 3 * COUNT, "SLOW", BAND)], "OK\n")
    print(f"joined {COUNT} openings in {time.monotonic() - began:.1f} s")

    assert server.ask("CURRENT * IO91 *").endswith(f" {3 * COUNT} {COUNT + 1} -9\n")
    assert server.ask("TOTAL * IO91 *") == "OK 0 0 0\n"
