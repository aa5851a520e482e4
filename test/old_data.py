#!/usr/bin/env python3
"""Opens the data of a server that didn't keep the places of deleted notes.

data/swapped.tar.xz is its folder after the edits in SAVED, which it left as E4 C4.
"""
import os
import sys
import tarfile

sys.dont_write_bytecode = True
from wire import WHOLE, Client, place, start_server


def new_note(index, pitch):
    return {"op": "insert_note", "at": place(0, index), "pitch": pitch, "ticks": WHOLE // 4}


def pitches(client):
    return [note["pitch"] for note in client.bars[0]["notes"]]


SAVED = [
    (0, {"op": "insert_bar", "bar": 0, "meter": {"beats": 4, "unit": 4}}),
    (1, new_note(0, "D4")),
    (2, {"op": "delete_note", "at": place(0, 0)}),
    (2, new_note(1, "E4")),
    (2, new_note(0, "C4")),
]

with tarfile.open(os.path.join(os.path.dirname(__file__), "data", "swapped.tar.xz")) as archive:
    archive.extractall()

server = start_server()
try:
    ann = Client("ann")
    assert ann.seen == {"revision": 5, "digest": "3b3e2aa0245be3be"}, ann.seen
    assert pitches(ann) == ["E4", "C4"], pitches(ann)
    for revision, (base, edit) in enumerate(SAVED, 1):
        reply = ann.submit(f"e{revision}", base, edit)
        assert reply == {"type": "applied", "id": f"e{revision}", "revision": revision}, reply

    assert ann.submit("g", 2, new_note(0, "G4"))["revision"] == 6
    assert pitches(ann) == ["G4", "E4", "C4"], pitches(ann)

    # The folder now has both kinds of change. The A goes before the D4 too, and so after the G.
    server.kill()
    server.wait()
    server = start_server()
    ann.connect()
    assert ann.submit("a", 2, new_note(0, "A4"))["revision"] == 7
    assert pitches(ann) == ["G4", "A4", "E4", "C4"], pitches(ann)
    assert Client("newcomer").score() == ann.score()
finally:
    server.kill()
