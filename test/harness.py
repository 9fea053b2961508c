"""What the scripts share, to start the built server and be its client.

A script runs in an empty folder, with the built server in PROGRAM and a free port in PORT.
"""
import json
import os
import socket
import subprocess
import time
from collections import Counter
from contextlib import contextmanager
from pathlib import Path

PORT = int(os.environ["PORT"])
LOG = Path("server.log")  # It's of the latest start.
IN_FLIGHT = 100  # With many more requests at once, the socket would drop some.
FIELDS = "ABCDEFGHIJKLMNOPQR"
SQUARES = [f"{a}{b}{n:02}" for a in FIELDS for b in FIELDS for n in range(100)]


def stamp(seconds):
    return time.strftime("%Y-%m-%dT%H:%M:%SZ", time.gmtime(seconds))


def beacon(name="ALPHA", square="FN31", band="20m", cycle_seconds=3600, **more):
    return {"name": name, "square": square, "band": band, "cycle_seconds": cycle_seconds, **more}


def report(listener, seconds, name="ALPHA", band="20m", signal=-9):
    return f"REPORT {listener} {name} {band} {stamp(seconds)} {signal}"


def padded(query):
    return query.ljust(1200)


class Server:
    """A running server, as one client sees it. A reply that doesn't come is a timeout."""

    def __init__(self, process, client):
        self.process, self.client = process, client

    def send(self, request):
        self.client.send(request.encode())

    def receive(self):
        return self.client.recv(2000).decode()

    def ask(self, query):
        self.send(padded(query))
        return self.receive()

    def follow(self, query):
        """Follows the cursors, and yields each request with its reply."""
        request = query
        while True:
            reply = self.ask(request)
            yield request, reply
            last_line = reply.splitlines()[-1]
            if not last_line.startswith("MORE "):
                return
            request = f"{query} AFTER {last_line.removeprefix('MORE ')}"

    def count_replies(self, requests):
        """Sends the requests in batches, and returns how many times each reply came."""
        replies = Counter()
        for at in range(0, len(requests), IN_FLIGHT):
            batch = requests[at : at + IN_FLIGHT]
            for request in batch:
                self.send(request)
            replies.update(self.receive() for _ in batch)
        return replies

    def expect_each(self, requests, reply):
        replies = self.count_replies(requests)
        assert replies == {reply: len(requests)}, replies

    def stop(self):
        self.process.terminate()
        assert self.process.wait(30) == 0, "the server didn't stop cleanly"


@contextmanager
def running(beacons, flags=("--per-minute", "9999999"), program=None, timeout=30):
    """Starts the server, and kills it at the end of the block unless it has been stopped."""
    Path("beacons.json").write_text(json.dumps(beacons))
    command = [program or os.environ["PROGRAM"], "--listen", f"127.0.0.1:{PORT}"]
    command += ["--beacons", "beacons.json", *flags]
    with (
        LOG.open("w") as log,
        socket.socket(type=socket.SOCK_DGRAM) as client,
        subprocess.Popen(command, stdout=subprocess.PIPE, stderr=log) as process,
    ):
        try:
            assert process.stdout.readline().startswith(b"listening on"), "the server didn't start"
            client.settimeout(timeout)
            client.connect(("127.0.0.1", PORT))
            yield Server(process, client)
        finally:
            process.kill()
