#!/usr/bin/env python3
"""Checks that one report can join the most openings there can be: a week of a one-second beacon's.

It takes over a minute. Run it in an empty folder, with the built server in PROGRAM and a free PORT.
"""
import json
import os
import socket
import subprocess
import time

PORT = int(os.environ["PORT"])
BAND = "1234567890.12345"  # The longest band makes the longest index keys.
COUNT = 201_000  # This leaves half an hour before the earliest is too old.
IN_FLIGHT = 100
NOW = int(time.time())


def report(beacon, seconds):
    stamp = time.strftime("%Y-%m-%dT%H:%M:%SZ", time.gmtime(seconds))
    return f"REPORT IO91 {beacon} {BAND} {stamp} -9".encode()


with open("beacons.json", "w") as file:
    cycles = {"QUICK": 1, "SLOW": 365 * 86400}
    beacons = [{"name": n, "square": "FN31", "band": BAND, "cycle_seconds": c} for n, c in cycles.items()]
    json.dump(beacons, file)

flags = ["--listen", f"127.0.0.1:{PORT}", "--beacons", "beacons.json", "--per-minute", "9999999"]
with open("server.log", "w") as log, socket.socket(socket.AF_INET, socket.SOCK_DGRAM) as client:
    server = subprocess.Popen([os.environ["PROGRAM"], *flags], stdout=subprocess.PIPE, stderr=log)
    try:
        assert server.stdout.readline().startswith(b"listening on"), "the server didn't start"
        client.settimeout(60)
        client.connect(("127.0.0.1", PORT))
        for at in range(0, COUNT, IN_FLIGHT):
            for n in range(at, at + IN_FLIGHT):
                client.send(report("QUICK", NOW - 3 * n))
            assert {client.recv(2000) for _ in range(IN_FLIGHT)} == {b"OK\n"}

        began = time.monotonic()
        client.send(report("SLOW", NOW - 3 * COUNT))
        assert client.recv(2000) == b"OK\n"
        print(f"joined {COUNT} openings in {time.monotonic() - began:.1f} s")

        client.send(b"CURRENT * IO91 *".ljust(1200))
        assert client.recv(2000).endswith(f" {3 * COUNT} {COUNT + 1} -9\n".encode())
        client.send(b"TOTAL * IO91 *".ljust(1200))
        assert client.recv(2000) == b"OK 0 0 0\n"
    finally:
        server.kill()
        server.wait()
