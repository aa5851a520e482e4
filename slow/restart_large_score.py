#!/usr/bin/env python3
"""Fills 64 MB with a score of 10,000 bars of 32 notes, and single edits to it.

The server is restarted at revision 20,000, at 40,000 or once it's full, with slurs and without.
That takes about ten minutes. Run it in an empty folder, with PROGRAM and PORT set.
"""
import itertools
import os
import sys

sys.dont_write_bytecode = True
sys.path.insert(0, os.path.join(os.path.dirname(__file__), "..", "test"))
from edits import (
    MAX_BARS, add_slur, bar_of_notes, correction, delete_bar, in_corrections, set_pitch,
)
from harness import Server, apply_until_full, expect_replies, expect_score_after_restart
from wire import Client

NEW_PITCH = set_pitch((0, 0), "D4")
LATE_EDITS = [NEW_PITCH, delete_bar(1), correction([NEW_PITCH] * 2)] * 4


def history(has_slurs):
    yield from (bar_of_notes(bar, 32) for bar in range(MAX_BARS))
    if has_slurs:
        slurs = (add_slur((bar, first), (bar, 5)) for bar in range(MAX_BARS) for first in [0, 1])
        yield from in_corrections(slurs, 250)
    yield from itertools.repeat(NEW_PITCH)


for has_slurs, stop_at in itertools.product([True, False], [20_000, 40_000, None]):
    with Server(memory="64M") as server:
        author = Client("a")
        is_full = not apply_until_full(author, itertools.islice(history(has_slurs), stop_at))
        assert is_full == (stop_at is None)
        print(f"slurs: {has_slurs}, full: {is_full}, at {author.seen['revision']}", flush=True)
        if is_full:
            expect_replies(author, LATE_EDITS)

        expect_score_after_restart(server, author)
        if is_full:
            expect_replies(author, LATE_EDITS)
        else:
            assert apply_until_full(author, [NEW_PITCH] * 100), "the restart left it full"
