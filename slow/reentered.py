#!/usr/bin/env python3
"""Deleting and entering a note many times mustn't slow later edits, or a start.

It compares that history with one as long, which only changes the note's pitch. It takes about a
minute. Run it in an empty folder on a quiet machine, with PROGRAM and PORT set.
"""
import os
import shutil
import sys
import time

sys.dont_write_bytecode = True
sys.path.insert(0, os.path.join(os.path.dirname(__file__), "..", "test"))
from wire import WHOLE, Client, place, start_server

NEW_BAR = {"op": "insert_bar", "bar": 0, "meter": {"beats": 4, "unit": 4}}
NEW_NOTE = {"op": "insert_note", "at": place(0, 0), "pitch": "C4", "ticks": WHOLE // 4}
REENTER = [{"op": "delete_note", "at": place(0, 0)}, NEW_NOTE]
REPITCH = [{"op": "set_pitch", "at": place(0, 0), "pitch": pitch} for pitch in ["D4", "C4"]]


def submit_all(client, edits):
    for edit in edits:
        base = client.seen["revision"]
        reply = client.submit(f"e{base}", base, edit)
        assert reply["type"] == "applied", reply


def seconds_after(history):
    """Returns how long some more edits take, and then a start. Each is the best of five tries."""
    edits, starts = [], []
    server = start_server()
    try:
        ann = Client("ann")
        submit_all(ann, [NEW_BAR, NEW_NOTE] + history)
        for _ in range(5):
            began = time.monotonic()
            submit_all(ann, REENTER * 250)
            edits.append(time.monotonic() - began)

            server.kill()
            server.wait()
            began = time.monotonic()
            server = start_server()
            starts.append(time.monotonic() - began)
            ann.connect()
    finally:
        server.kill()
        server.wait()
    shutil.rmtree("data")
    return {"later edits": min(edits), "a start": min(starts)}


usual = seconds_after(REPITCH * 50_000)
for label, seconds in seconds_after(REENTER * 50_000).items():
    print(f"{label}: {seconds:.3f} s, against {usual[label]:.3f} s")
    assert seconds < 2 * usual[label]
