#!/usr/bin/env python3
"""Checks narrowed lists and totals on the built server, and how many requests they take.

To check an upgrade too, pass the path of an earlier build, which then saves the openings.
"""
import itertools
import random
import sys
import time
from collections import namedtuple

from harness import beacon, report, running, stamp

NOW = int(time.time())
CYCLE = 1800
CHANNELS = [(square, band) for square in ["FN31", "JO62", "QF56"] for band in ["20m", "40m"]]

Opening = namedtuple("Opening", "first source to band last")


def make_openings():
    """Returns 12,000 as PAST lists them. 207 are to IO91, and 5 of those are from QF56 on 40m."""
    rng, made = random.Random(1), []

    def add(channel, to, count):
        for slot in rng.sample(range(1, 48), count):
            first = NOW - 3 * 3600 * slot - 600 * rng.randrange(3)
            made.append(Opening(first, channel[0], to, channel[1], first + 900 * rng.randrange(5)))

    for channel, count in zip(CHANNELS, [42, 40, 40, 40, 40, 5]):
        add(channel, "IO91", count)
    for n, channel in itertools.product(range(100), CHANNELS):
        add(channel, f"JN{n:02}", min(20, 12000 - len(made)))
    return sorted(made, reverse=True)


def line(it):
    figures = f"{it.last - it.first} {len({it.first, it.last})} -9"
    return f"{it.source} {it.to} {it.band} {stamp(it.first)} {stamp(it.last)} {figures}"


def total(openings):
    if not openings:
        return ["OK 0 0 0"]
    hours = [0] * 24
    for it in openings:
        at = it.first
        while at < it.last:
            end = min(it.last, at - at % 3600 + 3600)
            hours[time.gmtime(at).tm_hour] += end - at
            at = end
    seconds = sum(it.last - it.first for it in openings)
    reports = sum(len({it.first, it.last}) for it in openings)
    return [
        f"OK {len(openings)} {seconds} {reports}",
        f"LONGEST {line(max(openings, key=lambda it: it.last - it.first))}",
        f"HOURS {' '.join(map(str, hours))}",
    ]


def save_and_close(server, openings):
    heard = [(it, it.first) for it in openings]
    heard += [(it, it.last) for it in openings if it.last > it.first]
    reports = [report(it.to, second, f"{it.source}/{it.band}", it.band) for it, second in heard]
    server.expect_each(reports, "OK\n")

    # CURRENT needs more than one page while it has many to pass over that aren't closed yet.
    deadline = time.monotonic() + 60
    while server.ask("CURRENT") != "OK 0\n":
        assert time.monotonic() < deadline, "closing didn't catch up"
        time.sleep(0.1)


def replies_to(server, query):
    """Follows the cursors, sends each request twice, and yields the lines of each reply."""
    for request, reply in server.follow(query):
        assert server.ask(request) == reply, request
        yield reply.splitlines()


def check(server, words, expected):
    pages = list(replies_to(server, f"PAST {words}"))
    listed = [it for page in pages for it in page[1:] if not it.startswith("MORE ")]
    assert listed == [line(it) for it in expected], words
    assert len(pages) == max(1, -(-len(expected) // 8)), (words, len(pages))

    *earlier, last = replies_to(server, f"TOTAL {words}")
    assert last == total(expected), (words, last)
    assert all(len(it) == 1 for it in earlier) and len(earlier) <= len(expected) // 100, words
    print(f"{words}: {len(expected)} in {len(pages)} pages, totaled in {len(earlier) + 1} requests")


def check_every_mix(server, openings):
    since, until = NOW - 3 * 3600 * 20, NOW - 3 * 3600 * 12
    for source, to, band in itertools.product(["*", "QF56"], ["*", "IO91"], ["*", "40m"]):
        matching = [
            it
            for it in openings
            if source in ("*", it.source) and to in ("*", it.to) and band in ("*", it.band)
        ]
        check(server, f"{source} {to} {band}", matching)
        check(
            server,
            f"{source} {to} {band} SINCE {stamp(since)} UNTIL {stamp(until)}",
            [it for it in matching if since <= it.first < until],
        )


beacons = [beacon(f"{square}/{band}".upper(), square, band, CYCLE) for square, band in CHANNELS]
openings = make_openings()
assert len(openings) == 12000

with running(beacons, program=sys.argv[1] if len(sys.argv) > 1 else None) as server:
    save_and_close(server, openings)

with running(beacons) as server:
    check_every_mix(server, openings)
