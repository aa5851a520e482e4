#!/usr/bin/env python3
"""Fills 64 MB with a score of 10,000 bars of 32 notes, and single edits to it.

It takes several minutes. Run it in an empty folder, with PROGRAM and PORT set.
"""
import itertools
import os
import sys

sys.dont_write_bytecode = True
sys.path.insert(0, os.path.join(os.path.dirname(__file__), "..", "test"))
from filling import NEW_PITCH, apply_until_full, expect_replies, in_corrections, new_bar
from wire import Client, correction, place, start_server

BARS = 10_000
LATE_EDITS = [NEW_PITCH, {"op": "delete_bar", "bar": 1}, correction([NEW_PITCH] * 2)] * 4


def history():
    yield from (new_bar(bar, 32) for bar in range(BARS))
    ends = ((place(bar, first), place(bar, 5)) for bar in range(BARS) for first in [0, 1])
    yield from in_corrections(({"op": "add_slur", "from": a, "to": b} for a, b in ends), 250)
    yield from itertools.repeat(NEW_PITCH)


os.environ["STET_MEMORY"] = "64M"
server = start_server()
try:
    author = Client("a")
    apply_until_full(author, history())
    print(f"full at revision {author.seen['revision']}", flush=True)
    expect_replies(author, LATE_EDITS)
finally:
    server.kill()
