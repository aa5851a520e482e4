#!/usr/bin/env python3
"""Opens the data of a server that let two splits of one bar both apply.

data/split_twice.tar.xz is its folder after the edits in SAVED.
"""
import os
import sys
import tarfile

sys.dont_write_bytecode = True
from wire import WHOLE, Client, correction, place, start_server


def full_bar(bar, pitches):
    ticks = WHOLE // len(pitches)
    return [{"op": "insert_bar", "bar": bar, "meter": {"beats": 4, "unit": 4}}] + [
        {"op": "insert_note", "at": place(bar, index), "pitch": pitch, "ticks": ticks}
        for index, pitch in enumerate(pitches)
    ]


OPENING = correction(full_bar(0, ["C4", "D4", "E4", "F4"]) + full_bar(1, ["G4", "A4"]))
METERS = {"first": {"beats": 3, "unit": 4}, "second": {"beats": 1, "unit": 4}}
SPLIT = {"op": "split_bar", "at": place(0, 3), **METERS}
SAVED = [(0, OPENING), (1, SPLIT), (1, SPLIT)]

with tarfile.open(os.path.join(os.path.dirname(__file__), "data", "split_twice.tar.xz")) as archive:
    archive.extractall()

server = start_server()
try:
    ann = Client("ann")
    assert ann.seen == {"revision": 3, "digest": "d8e7258705dc24e9"}, ann.seen
    bars = [(bar["meter"]["beats"], [note["pitch"] for note in bar["notes"]]) for bar in ann.bars]
    assert bars == [(3, ["C4", "D4", "E4"]), (3, []), (1, ["F4"]), (4, ["G4", "A4"])], bars
    for revision, (base, edit) in enumerate(SAVED, 1):
        reply = ann.submit(f"e{revision}", base, edit)
        assert reply == {"type": "applied", "id": f"e{revision}", "revision": revision}, reply

    assert ann.submit("third", 1, SPLIT)["reason"] == {"code": "bar_split", "revision": 2}
finally:
    server.kill()
