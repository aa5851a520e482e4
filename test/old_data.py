#!/usr/bin/env python3
"""Opens the data of older servers. Each archive in data/ is a folder that one of them left."""
import os
import sys
import tarfile

sys.dont_write_bytecode = True
from edits import (
    WHOLE, add_slur, correction, delete_bar, delete_note, insert_bar, insert_note, remove_slur,
    set_length, set_meter, set_pitch, split_bar,
)
from harness import Server
from wire import Client


def server_on(archive_name):
    with tarfile.open(os.path.join(os.path.dirname(__file__), "data", archive_name)) as archive:
        archive.extractall()
    return Server()


def expect_history(ann, digest, saved):
    """The server has just those revisions, each a base and an edit, and repeats its answers."""
    assert ann.seen == {"revision": len(saved), "digest": digest}, ann.seen
    for revision, (base, edit) in enumerate(saved, 1):
        reply = ann.submit(f"e{revision}", base, edit)
        assert reply == {"type": "applied", "id": f"e{revision}", "revision": revision}, reply


def expect_bars(client, expected):
    """Each bar is its beats and its pitches."""
    bars = [(bar["meter"]["beats"], [it["pitch"] for it in bar["notes"]]) for bar in client.bars]
    assert bars == expected, bars


def full_bar(bar, pitches):
    ticks = WHOLE // len(pitches)
    return [insert_bar(bar)] + [insert_note((bar, i), it, ticks) for i, it in enumerate(pitches)]


def without_deleted_places():
    """This server didn't keep the places of deleted notes, so it put the E4 before the C4."""
    with server_on("swapped.tar.xz") as server:
        ann = Client("ann")
        expect_history(ann, "3b3e2aa0245be3be", [
            (0, insert_bar(0)),
            (1, insert_note((0, 0), "D4")),
            (2, delete_note((0, 0))),
            (2, insert_note((0, 1), "E4")),
            (2, insert_note((0, 0), "C4")),
        ])
        expect_bars(ann, [(4, ["E4", "C4"])])
        assert ann.submit("g", 2, insert_note((0, 0), "G4"))["revision"] == 6
        expect_bars(ann, [(4, ["G4", "E4", "C4"])])

        # The folder now has both kinds of change. The A goes before the D4 too, and so after the G.
        server.kill_and_start()
        ann.connect()
        assert ann.submit("a", 2, insert_note((0, 0), "A4"))["revision"] == 7
        expect_bars(ann, [(4, ["G4", "A4", "E4", "C4"])])
        assert Client("newcomer").score() == ann.score()


def with_a_bar_split_twice():
    """This server let two splits of one bar both apply."""
    with server_on("split_twice.tar.xz"):
        ann = Client("ann")
        opening = correction(full_bar(0, ["C4", "D4", "E4", "F4"]) + full_bar(1, ["G4", "A4"]))
        split = split_bar((0, 3), (3, 4), (1, 4))
        expect_history(ann, "d8e7258705dc24e9", [(0, opening), (1, split), (1, split)])
        expect_bars(ann, [(3, ["C4", "D4", "E4"]), (3, []), (1, ["F4"]), (4, ["G4", "A4"])])
        assert ann.submit("third", 1, split)["reason"] == {"code": "bar_split", "revision": 2}


def with_every_kind_of_edit():
    """This server saved the counts of a correction's steps, and was killed."""
    with server_on("every_kind.tar.xz"):
        ann = Client("ann")
        notes = [insert_note((0, i), pitch) for i, pitch in enumerate(["C4", "D4", "E4"])]
        expect_history(ann, "f1fe13232e3e68c0", list(enumerate([
            correction([insert_bar(0)] + notes),
            add_slur((0, 0), (0, 2)),
            set_pitch((0, 1), "F#4"),
            set_length((0, 2), WHOLE // 8),
            split_bar((0, 2), (2, 4), (2, 4)),
            set_meter(1, (3, 8)),
            remove_slur((0, 0), (1, 0)),
            delete_note((0, 0)),
            delete_bar(1),
        ])))
        reason = ann.submit("a", 1, set_pitch((0, 0), "G4"))["reason"]
        assert reason == {"code": "note_deleted", "revision": 8}, reason
        expect_bars(ann, [(2, ["F#4"])])
        assert Client("newcomer").score() == ann.score()

        assert ann.submit("b", 1, insert_note((0, 0), "B3"))["revision"] == 10
        assert ann.seen["digest"] == "62911feda844137c", ann.seen
        expect_bars(ann, [(2, ["B3", "F#4"])])


without_deleted_places()
with_a_bar_split_twice()
with_every_kind_of_edit()
