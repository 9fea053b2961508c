#!/usr/bin/env python3
"""Runs the built server on real sockets: many reports, a kill, a renaming and its undoing,
every page and the largest datagram.

For a longer run, pass the number of listeners, up to 32400.
"""
import json
import os
import socket
import subprocess
import sys
import time
from pathlib import Path

LISTENERS = int(sys.argv[1]) if len(sys.argv) > 1 else 200
IN_FLIGHT = 100
PORT = int(os.environ["PORT"])
NOW = int(time.time())
FIELDS = "ABCDEFGHIJKLMNOPQR"
SQUARES = [f"{a}{b}{n:02}" for a in FIELDS for b in FIELDS for n in range(100)][:LISTENERS]

# Each listener has one opening that ended yesterday, and one that's current.
PAST = [NOW - 86400 + 7200 * i for i in range(5)]
CURRENT = [NOW - 3600 * i for i in reversed(range(5))]

# ALPHA is renamed to the first of these, and has the rest as the most former names it may.
NAMES = [str(n) * 32 for n in range(8)] + ["ALPHA"]


def stamp(seconds):
    return time.strftime("%Y-%m-%dT%H:%M:%SZ", time.gmtime(seconds))


def start(log, **names):
    with open("beacons.json", "w") as file:
        json.dump([{**names, "square": "FN31", "band": "20m", "cycle_seconds": 3600}], file)
    flags = ["--listen", f"127.0.0.1:{PORT}", "--beacons", "beacons.json", "--per-minute", "9999999"]
    server = subprocess.Popen([os.environ["PROGRAM"], *flags], stdout=subprocess.PIPE, stderr=log)
    assert server.stdout.readline().startswith(b"listening on"), "the server didn't start"
    return server


def connect():
    client = socket.socket(socket.AF_INET, socket.SOCK_DGRAM)
    client.settimeout(30)
    client.connect(("127.0.0.1", PORT))
    return client


def send_reports(expected_reply, times, names=("ALPHA",)):
    reports = [
        f"REPORT {square} {names[n % len(names)]} 20m {stamp(t)} -9"
        for t in times
        for n, square in enumerate(SQUARES)
    ]
    began = time.monotonic()
    with connect() as client:
        for at in range(0, len(reports), IN_FLIGHT):
            batch = reports[at : at + IN_FLIGHT]
            for report in batch:
                client.send(report.encode())
            replies = {client.recv(2000) for _ in batch}
            assert replies == {expected_reply}, replies
    print(f"{len(reports)} times {expected_reply} in {time.monotonic() - began:.1f} s")


def check_openings(query, times):
    began, found, request = time.monotonic(), [], query
    with connect() as client:
        while request:
            client.send(request.ljust(1200).encode())
            head, *lines = client.recv(2000).decode().splitlines()
            count = int(head.removeprefix("OK "))
            found += lines[:count]
            request = lines[count:] and f"{query} AFTER {lines[count].removeprefix('MORE ')}"
    summary = f"{stamp(times[0])} {stamp(times[-1])} {times[-1] - times[0]} {len(times)} -9"
    assert sorted(found) == [f"FN31 {square} 20m {summary}" for square in SQUARES], query
    print(f"{len(found)} {query} openings in {time.monotonic() - began:.1f} s")


def check_largest_datagram():
    with connect() as client:
        client.send(b"PAST".ljust(65507))  # This is over the limit, so it gets no reply.
        client.send(b"PAST AA00 AA00 2m".ljust(1200))
        assert client.recv(2000) == b"OK 0\n"


def check_data_is_private():
    paths = [Path("data"), *Path("data").rglob("*")]
    assert any(path.is_file() for path in paths), "nothing was saved"
    for path in paths:
        assert path.stat().st_mode & 0o077 == 0, f"other users can reach {path}"


os.umask(0)  # So only the server's own choice of modes can keep its data private.

with open("server.log", "w") as log:
    server = start(log, name="ALPHA")
    try:
        send_reports(b"OK\n", PAST)
        server.kill()
        server.wait()
        server = start(log, name="ALPHA")
        send_reports(b"DUPLICATE\n", PAST)
        server.kill()
        server.wait()
        server = start(log, name=NAMES[0], former_names=NAMES[1:])
        send_reports(b"DUPLICATE\n", PAST, NAMES)
        send_reports(b"OK\n", CURRENT, NAMES)
        server.kill()
        server.wait()
        server = start(log, name="ALPHA")
        send_reports(b"DUPLICATE\n", PAST + CURRENT)
        check_openings("CURRENT", CURRENT)
        check_openings("PAST", PAST)
        check_largest_datagram()
        server.terminate()
        assert server.wait(30) == 0, "the server didn't stop cleanly"
        check_data_is_private()
    finally:
        server.kill()
