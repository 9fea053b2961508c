#!/usr/bin/env python3
"""Checks on the built server that openings which a query doesn't list don't make it slow.

Anyone can make such openings, and while the server is busy with slow queries, reports are lost.
"""
import json
import os
import socket
import subprocess
import time

PORT = int(os.environ["PORT"])
FIELDS = "ABCDEFGHIJKLMNOPQR"
SQUARES = [f"{a}{b}{n:02}" for a in FIELDS for b in FIELDS for n in range(100)]
IN_FLIGHT = 100


def report(client, squares, seconds_ahead):
    for at in range(0, len(squares), IN_FLIGHT):
        stamp = time.strftime("%Y-%m-%dT%H:%M:%SZ", time.gmtime(time.time() + seconds_ahead))
        batch = squares[at : at + IN_FLIGHT]
        for square in batch:
            client.send(f"REPORT {square} ALPHA 20m {stamp} -9".encode())
        assert {client.recv(2000) for _ in batch} == {b"OK\n"}


def best_time(client, query):
    """Returns the least of several tries, so that a busy machine doesn't matter."""
    times = []
    for _ in range(30):
        began = time.monotonic()
        client.send(query.ljust(1200).encode())
        assert client.recv(2000).startswith(b"OK ")
        times.append(time.monotonic() - began)
    return min(times)


def slowdown(query, seconds_ahead):
    """Returns how many times slower the query is with a report from every square than from 200."""
    flags = ["--listen", f"127.0.0.1:{PORT}", "--beacons", "beacons.json", "--data", query]
    with open(f"{query}.log", "w") as log:
        server = subprocess.Popen([os.environ["PROGRAM"], *flags], stdout=subprocess.PIPE, stderr=log)
    try:
        assert server.stdout.readline().startswith(b"listening on"), "the server didn't start"
        with socket.socket(socket.AF_INET, socket.SOCK_DGRAM) as client:
            client.settimeout(30)
            client.connect(("127.0.0.1", PORT))
            report(client, SQUARES[:200], seconds_ahead)
            few = best_time(client, query)
            report(client, SQUARES[200:], seconds_ahead)
            many = best_time(client, query)
    finally:
        server.kill()
        server.wait()
    print(f"{query} took {few * 1000:.2f} ms, and then {many * 1000:.2f} ms")
    return many / few


with open("beacons.json", "w") as file:
    json.dump([{"name": "ALPHA", "square": "FN31", "band": "20m", "cycle_seconds": 3600}], file)

# PAST leaves out current openings, and CURRENT those that haven't begun. There come to be 162 times
# as many of them.
slowdowns = [slowdown("PAST", 0), slowdown("CURRENT", 59)]
assert max(slowdowns) < 25, f"the queries became {slowdowns} times slower"
