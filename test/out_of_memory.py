#!/usr/bin/env python3
"""Fills the memory with histories of several shapes.

Every kind of edit must then get a reply, before a restart and after it. And a restart mustn't take
more memory than the server had been using.
"""
import itertools
import sys

sys.dont_write_bytecode = True
from edits import (
    MAX_STEPS, add_slur, bar_of_notes, correction, delete_bar, delete_note, in_corrections,
    insert_bar, insert_note, most_slurs, remove_slur, set_length, set_meter, set_pitch, split_bar,
)
from harness import Server, apply_until_full, expect_replies, expect_score_after_restart
from wire import Client

NEW_PITCH = set_pitch((0, 0), "D4")
STEPS = [
    NEW_PITCH,
    set_length((0, 0), 1),
    set_meter(0, (4, 4)),
    remove_slur((0, 0), (1, 0)),
    add_slur((0, 0), (1, 0)),
    insert_note((1, 1), "C4", 1),
    delete_note((1, 1)),
    insert_bar(2),
    delete_bar(2),
    split_bar((2, 0), (4, 4), (4, 4)),
]
LATE_EDITS = STEPS + [correction([step] * MAX_STEPS) for step in STEPS]
FILLER = itertools.repeat(correction([NEW_PITCH] * MAX_STEPS))


def long_bars():
    """A list that has just passed a power of two has the most room to spare."""
    return (bar_of_notes(bar, 129) for bar in itertools.count())


def many_bars():
    return (bar_of_notes(bar, 33) for bar in range(3_000))


def many_slurs():
    yield from (bar_of_notes(bar, 255) for bar in range(780))
    yield from in_corrections(most_slurs(255))


def mostly_deleted():
    yield from (bar_of_notes(bar, 63) for bar in range(3_000))
    doomed = (bar for bar in reversed(range(3_000)) if bar % 8 > 0)
    yield from in_corrections(delete_bar(bar) for bar in doomed)


for shape in [long_bars, many_bars, many_slurs, mostly_deleted]:
    print(shape.__name__, file=sys.stderr)
    with Server(memory="64M") as server:
        author = Client("a")
        apply_until_full(author, itertools.chain(shape(), FILLER))
        expect_score_after_restart(server, author)

        # This is as if it had stopped about 10,000 edits before it was full.
        server.memory = "66M"
        expect_score_after_restart(server, author)
        assert apply_until_full(author, [NEW_PITCH] * 100), "the restart left it full"

        apply_until_full(author, FILLER)
        expect_replies(author, LATE_EDITS)
        expect_score_after_restart(server, author)
        expect_replies(author, LATE_EDITS)
