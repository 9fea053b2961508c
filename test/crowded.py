#!/usr/bin/env python3
"""Checks on the built server that openings which a query doesn't list don't make it slow.

Anyone can make such openings, and while the server is busy with slow queries, reports are lost.
"""
import time

from harness import SQUARES, beacon, report, running


def hear(server, squares, seconds_ahead):
    # Each thousand has a time of its own, so that the last reports are as far ahead as the first.
    for at in range(0, len(squares), 1000):
        second = time.time() + seconds_ahead
        server.expect_each([report(it, second) for it in squares[at : at + 1000]], "OK\n")


def best_time(server, query):
    """Returns the least of several tries, so that a busy machine doesn't matter."""
    times = []
    for _ in range(30):
        began = time.monotonic()
        assert server.ask(query).startswith("OK ")
        times.append(time.monotonic() - began)
    return min(times)


def slowdown(query, seconds_ahead):
    """Returns how many times slower the query is with a report from every square than from 200."""
    with running([beacon()], flags=["--data", query]) as server:
        hear(server, SQUARES[:200], seconds_ahead)
        few = best_time(server, query)
        hear(server, SQUARES[200:], seconds_ahead)
        many = best_time(server, query)
    print(f"{query} took {few * 1000:.2f} ms, and then {many * 1000:.2f} ms")
    return many / few


# PAST leaves out current openings, and CURRENT those that haven't begun. There come to be 162 times
# as many of them.
slowdowns = [slowdown("PAST", 0), slowdown("CURRENT", 59)]
assert max(slowdowns) < 25, f"the queries became {slowdowns} times slower"
