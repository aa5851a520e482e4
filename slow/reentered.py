#!/usr/bin/env python3
"""Deleting and entering a note many times mustn't slow later edits, or a start.

It compares that history with one as long, which only changes the note's pitch. It takes about a
minute. Run it in an empty folder on a quiet machine, with PROGRAM and PORT set.
"""
import os
import sys
import time

sys.dont_write_bytecode = True
sys.path.insert(0, os.path.join(os.path.dirname(__file__), "..", "test"))
from edits import delete_note, insert_bar, insert_note, set_pitch
from harness import Server, apply_all
from wire import Client

NEW_NOTE = insert_note((0, 0), "C4")
REENTER = [delete_note((0, 0)), NEW_NOTE]
REPITCH = [set_pitch((0, 0), "D4"), set_pitch((0, 0), "C4")]


def seconds_after(history):
    """Returns how long some more edits take, and then a start. Each is the best of five tries."""
    edits, starts = [], []
    with Server() as server:
        ann = Client("ann")
        apply_all(ann, [insert_bar(0), NEW_NOTE] + history)
        for _ in range(5):
            began = time.monotonic()
            apply_all(ann, REENTER * 250)
            edits.append(time.monotonic() - began)

            server.kill()
            began = time.monotonic()
            server.start()
            starts.append(time.monotonic() - began)
            ann.connect()
    return {"later edits": min(edits), "a start": min(starts)}


usual = seconds_after(REPITCH * 50_000)
for label, seconds in seconds_after(REENTER * 50_000).items():
    print(f"{label}: {seconds:.3f} s, against {usual[label]:.3f} s")
    assert seconds < 2 * usual[label]
