#!/usr/bin/env python3
"""Damages a saved table, and checks that the built server still answers every request."""
import json
import os
import socket
import subprocess
import time
from collections import Counter
from contextlib import contextmanager
from pathlib import Path

IN_FLIGHT = 100
PORT = int(os.environ["PORT"])
STAMP = time.strftime("%Y-%m-%dT%H:%M:%SZ", time.gmtime(time.time() - 60))
FIELDS = "ABCDEFGHIJKLMNOPQR"
SQUARES = [f"{a}{b}{n:02}" for a in FIELDS for b in FIELDS for n in range(100)]
REPORTS = [f"REPORT {square} ALPHA 20m {STAMP} -9" for square in SQUARES]


@contextmanager
def client_of_server():
    flags = ["--listen", f"127.0.0.1:{PORT}", "--beacons", "beacons.json", "--per-minute", "9999999"]
    with open("server.log", "w") as log, socket.socket(type=socket.SOCK_DGRAM) as client:
        server = subprocess.Popen([os.environ["PROGRAM"], *flags], stdout=subprocess.PIPE, stderr=log)
        try:
            assert server.stdout.readline().startswith(b"listening on"), "the server didn't start"
            client.settimeout(30)
            client.connect(("127.0.0.1", PORT))
            yield client
            server.terminate()
            assert server.wait(30) == 0, "the server didn't stop cleanly"
        finally:
            server.kill()


def replies_to(client, requests):
    """Counts the replies by their first lines, and times out if any is missing."""
    replies = Counter()
    for at in range(0, len(requests), IN_FLIGHT):
        batch = requests[at : at + IN_FLIGHT]
        for request in batch:
            client.send(request.encode())
        replies.update(client.recv(2000).decode().splitlines()[0] for _ in batch)
    return replies


def expect_some_down(client, requests, usual_reply):
    replies = replies_to(client, requests)
    assert set(replies) - {usual_reply} == {"ERR down"}, (requests[0].strip(), replies)
    return replies


def damage(file, offsets):
    with file.open("r+b") as opened:
        for offset in offsets:
            opened.seek(offset)
            opened.write(b"X" * 40)


beacon = {"name": "ALPHA", "square": "FN31", "band": "20m", "cycle_seconds": 3600}
Path("beacons.json").write_text(json.dumps([beacon]))
with client_of_server() as client:
    assert replies_to(client, REPORTS) == {"OK": len(REPORTS)}

# The remembered reports come near the start, after the store's own records.
table = min(Path("data").rglob("*.table"))
damage(table, [20_000])
with client_of_server() as client:
    assert expect_some_down(client, REPORTS, "DUPLICATE")["DUPLICATE"] > len(REPORTS) * 0.9
    assert replies_to(client, ["CURRENT * AA00 *".ljust(1200)]) == {"OK 1": 1}

log = Path("server.log").read_text()
assert f"{table.name} is damaged" in log and "backup" in log, "the log doesn't say what to restore"

# Now it's all through the rows and their indexes. The server wouldn't start with this much.
with client_of_server() as client:
    damage(table, range(20_000, table.stat().st_size - 40, 10_000))
    some = SQUARES[::10]
    expect_some_down(client, [f"CURRENT * {it} *".ljust(1200) for it in some], "OK 1")
    expect_some_down(client, [f"PAST * {it} *".ljust(1200) for it in some], "OK 0")
    expect_some_down(client, [f"TOTAL FN31 {it} 20m".ljust(1200) for it in some], "OK 0 0 0")
    expect_some_down(client, REPORTS[::10], "DUPLICATE")
    expect_some_down(client, [it.replace(" -9", " 5") for it in REPORTS[::10]], "OK")
