#!/usr/bin/env python3
"""Fills 64 MB with a score of 10,000 bars of 32 notes, and single edits to it.

The server is restarted at revision 20,000, at 40,000 or once it's full, with slurs and without.
That takes about ten minutes. Run it in an empty folder, with PROGRAM and PORT set.
"""
import itertools
import os
import shutil
import sys

sys.dont_write_bytecode = True
sys.path.insert(0, os.path.join(os.path.dirname(__file__), "..", "test"))
from filling import NEW_PITCH, apply_until_full, expect_replies, in_corrections, new_bar, restart
from wire import Client, correction, place, start_server

BARS = 10_000
LATE_EDITS = [NEW_PITCH, {"op": "delete_bar", "bar": 1}, correction([NEW_PITCH] * 2)] * 4


def history(has_slurs):
    yield from (new_bar(bar, 32) for bar in range(BARS))
    if has_slurs:
        ends = ((place(bar, first), place(bar, 5)) for bar in range(BARS) for first in [0, 1])
        yield from in_corrections(({"op": "add_slur", "from": a, "to": b} for a, b in ends), 250)
    yield from itertools.repeat(NEW_PITCH)


os.environ["STET_MEMORY"] = "64M"
for has_slurs, stop_at in itertools.product([True, False], [20_000, 40_000, None]):
    server = start_server()
    try:
        author = Client("a")
        is_full = not apply_until_full(author, itertools.islice(history(has_slurs), stop_at))
        assert is_full == (stop_at is None)
        print(f"slurs: {has_slurs}, full: {is_full}, at {author.seen['revision']}", flush=True)
        if is_full:
            expect_replies(author, LATE_EDITS)

        server = restart(server, author)
        if is_full:
            expect_replies(author, LATE_EDITS)
        else:
            assert apply_until_full(author, [NEW_PITCH] * 100), "the restart left it full"
    finally:
        server.kill()
        server.wait()
    shutil.rmtree("data")
