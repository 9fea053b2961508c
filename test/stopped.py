#!/usr/bin/env python3
"""Stops the built server in the middle of each kind of work, and checks that it logs no error.

For a longer run, pass the number of stops.
"""
import random
import sys
import time
from pathlib import Path

from harness import LOG, SQUARES, beacon, padded, report, running

STOPS = int(sys.argv[1]) if len(sys.argv) > 1 else 30
HEARD = time.time() - 3600
rng = random.Random(1)


def stop_after(work):
    """Runs the server, does the work with it, and stops it at once."""
    with running([beacon(cycle_seconds=60)]) as server:
        work(server)
        server.stop()
    errors = [line for line in LOG.read_text().splitlines() if '"error' in line]
    assert not errors, errors[0]


def fill(server):
    server.expect_each([report(square, HEARD, signal=0) for square in SQUARES], "OK\n")


def burst(server):
    for square in rng.sample(SQUARES, rng.choice([1, 10, 100])):
        query = f"{rng.choice(['CURRENT', 'PAST', 'TOTAL'])} * {rng.choice(['*', square])} *"
        duplicate = report(square, HEARD, signal=0)
        new = report(square, HEARD, signal=rng.randrange(1, 999))
        server.send(rng.choice([duplicate, new, padded(query)]))
    time.sleep(rng.choice([0, 0, 0.0003, 0.001, 0.01]))


# After this, requests have to read from the disk, and openings are waiting to be closed.
stop_after(fill)
assert any(Path("data").rglob("*.table")), "everything is still in the journal"
for _ in range(STOPS):
    stop_after(burst)
