#!/usr/bin/env python3
"""Damages a saved table, and checks that the built server still answers every request.

It also makes a backup and restores it, in both of the ways that README.md gives.
"""
import shutil
import time
from pathlib import Path

from harness import LOG, SQUARES, beacon, padded, report, running

HEARD = time.time() - 60
REPORTS = [report(square, HEARD) for square in SQUARES]


def expect_some_down(server, requests, usual_first_line):
    replies = server.count_replies(requests)
    first_lines = {reply.splitlines()[0] for reply in replies}
    assert first_lines - {usual_first_line} == {"ERR down"}, (requests[0].strip(), first_lines)
    return replies


def damage(file, offsets):
    with file.open("r+b") as opened:
        for offset in offsets:
            opened.seek(offset)
            opened.write(b"X" * 40)


with running([beacon()]) as server:
    server.expect_each(REPORTS, "OK\n")
    server.stop()

shutil.copytree("data", "backup")

# The remembered reports come near the start, after the store's own records.
table = min(Path("data").rglob("*.table"))
damage(table, [20_000])
with running([beacon()]) as server:
    assert expect_some_down(server, REPORTS, "DUPLICATE")["DUPLICATE\n"] > len(REPORTS) * 0.9
    assert server.ask("CURRENT * AA00 *").startswith("OK 1\n")
    server.stop()

log = LOG.read_text()
assert f"{table.name} is damaged" in log and "backup" in log, "the log doesn't say what to restore"

shutil.copy("backup" / table.relative_to("data"), table)
with running([beacon()]) as server:
    server.expect_each(REPORTS, "DUPLICATE\n")
    server.stop()

# Now it's all through the rows and their indexes. The server wouldn't start with this much.
with running([beacon()]) as server:
    damage(table, range(20_000, table.stat().st_size - 40, 10_000))
    some = SQUARES[::10]
    expect_some_down(server, [padded(f"CURRENT * {it} *") for it in some], "OK 1")
    expect_some_down(server, [padded(f"PAST * {it} *") for it in some], "OK 0")
    expect_some_down(server, [padded(f"TOTAL FN31 {it} 20m") for it in some], "OK 0 0 0")
    expect_some_down(server, [report(it, HEARD) for it in some], "DUPLICATE")
    expect_some_down(server, [report(it, HEARD, signal=5) for it in some], "OK")
    server.stop()

shutil.rmtree("data")
shutil.copytree("backup", "data")
with running([beacon()]) as server:
    server.expect_each(REPORTS, "DUPLICATE\n")
