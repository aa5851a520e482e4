#!/usr/bin/env python3
"""Fills the memory with histories of several shapes.

Every kind of edit must then get a reply, before a restart and after it. And a restart mustn't take
more memory than the server had been using.
"""
import itertools
import os
import shutil
import sys

sys.dont_write_bytecode = True
from filling import (
    METER, NEW_PITCH, apply_until_full, expect_replies, in_corrections, new_bar, restart,
)
from wire import Client, correction, place, start_server

MAX_STEPS = 256
SPLIT = {"op": "split_bar", "at": place(0, 0), "first": METER, "second": METER}
SLUR = {"from": place(0, 0), "to": place(1, 0)}
STEPS = [
    NEW_PITCH,
    {"op": "set_length", "at": place(0, 0), "ticks": 1},
    {"op": "set_meter", "bar": 0, "meter": METER},
    {"op": "remove_slur", **SLUR},
    {"op": "add_slur", **SLUR},
    {"op": "insert_note", "at": place(1, 1), "pitch": "C4", "ticks": 1},
    {"op": "delete_note", "at": place(1, 1)},
    {"op": "insert_bar", "bar": 2, "meter": METER},
    {"op": "delete_bar", "bar": 2},
    {**SPLIT, "at": place(2, 0)},
]
LATE_EDITS = STEPS + [correction([step] * MAX_STEPS) for step in STEPS]
FILLER = itertools.repeat(correction([NEW_PITCH] * MAX_STEPS))


def long_bars():
    """A list that has just passed a power of two has the most room to spare."""
    return (new_bar(bar, 129) for bar in itertools.count())


def many_bars():
    return (new_bar(bar, 33) for bar in range(3_000))


def many_slurs():
    yield from (new_bar(bar, 255) for bar in range(780))
    ends = (divmod(number, 255) for number in range(20_000))
    slurs = ({"op": "add_slur", "from": place(0, a), "to": place(1, b)} for a, b in ends)
    yield from in_corrections(slurs, MAX_STEPS)


def mostly_deleted():
    yield from (new_bar(bar, 63) for bar in range(3_000))
    doomed = (bar for bar in reversed(range(3_000)) if bar % 8 > 0)
    yield from in_corrections(({"op": "delete_bar", "bar": bar} for bar in doomed), MAX_STEPS)


for shape in [long_bars, many_bars, many_slurs, mostly_deleted]:
    print(shape.__name__, file=sys.stderr)
    os.environ["STET_MEMORY"] = "64M"
    server = start_server()
    try:
        author = Client("a")
        apply_until_full(author, itertools.chain(shape(), FILLER))
        server = restart(server, author)

        # This is as if it had stopped about 10,000 edits before it was full.
        os.environ["STET_MEMORY"] = "66M"
        server = restart(server, author)
        assert apply_until_full(author, [NEW_PITCH] * 100), "the restart left it full"

        apply_until_full(author, FILLER)
        expect_replies(author, LATE_EDITS)
        server = restart(server, author)
        expect_replies(author, LATE_EDITS)
    finally:
        server.kill()
        server.wait()
    shutil.rmtree("data")
