#!/usr/bin/env python3
"""Stops the built server in the middle of each kind of work, and checks that it logs no error.

For a longer run, pass the number of stops.
"""
import json
import os
import random
import socket
import subprocess
import sys
import time
from pathlib import Path

STOPS = int(sys.argv[1]) if len(sys.argv) > 1 else 30
IN_FLIGHT = 100
PORT = int(os.environ["PORT"])
NOW = int(time.time())
FIELDS = "ABCDEFGHIJKLMNOPQR"
SQUARES = [f"{a}{b}{n:02}" for a in FIELDS for b in FIELDS for n in range(100)]


def report(square, signal):
    stamp = time.strftime("%Y-%m-%dT%H:%M:%SZ", time.gmtime(NOW - 3600))
    return f"REPORT {square} A 20m {stamp} {signal}"


def stop_after(work):
    """Runs the server, does the work with a client of it, and stops it at once."""
    flags = ["--listen", f"127.0.0.1:{PORT}", "--beacons", "beacons.json", "--per-minute", "9999999"]
    with open("server.log", "w") as log, socket.socket(type=socket.SOCK_DGRAM) as client:
        server = subprocess.Popen([os.environ["PROGRAM"], *flags], stdout=subprocess.PIPE, stderr=log)
        try:
            assert server.stdout.readline().startswith(b"listening on"), "the server didn't start"
            client.settimeout(30)
            client.connect(("127.0.0.1", PORT))
            work(client)
            server.terminate()
            assert server.wait(30) == 0, "the server didn't stop cleanly"
        finally:
            server.kill()
    errors = [line for line in Path("server.log").read_text().splitlines() if '"error' in line]
    assert not errors, errors[0]


def fill(client):
    for at in range(0, len(SQUARES), IN_FLIGHT):
        for square in SQUARES[at : at + IN_FLIGHT]:
            client.send(report(square, 0).encode())
        assert {client.recv(2000) for _ in range(IN_FLIGHT)} == {b"OK\n"}


def burst(client):
    for square in rng.sample(SQUARES, rng.choice([1, 10, 100])):
        query = f"{rng.choice(['CURRENT', 'PAST', 'TOTAL'])} * {rng.choice(['*', square])} *"
        requests = [report(square, 0), report(square, rng.randrange(1, 999)), query.ljust(1200)]
        client.send(rng.choice(requests).encode())
    time.sleep(rng.choice([0, 0, 0.0003, 0.001, 0.01]))


rng = random.Random(1)
beacon = {"name": "A", "square": "FN31", "band": "20m", "cycle_seconds": 60}
Path("beacons.json").write_text(json.dumps([beacon]))

# After this, requests have to read from the disk, and openings are waiting to be closed.
stop_after(fill)
assert any(Path("data").rglob("*.table")), "everything is still in the journal"
for _ in range(STOPS):
    stop_after(burst)
