#!/usr/bin/env python3
"""Builds a score with as many bars and slurs as it may have, and tries each request on it.

It takes about a minute. Run it in an empty folder, with PROGRAM and PORT set.
An argument sets how many of its bars are filled with as many notes as they may have.
"""
import os
import subprocess
import sys
import time

sys.dont_write_bytecode = True
sys.path.insert(0, os.path.join(os.path.dirname(__file__), "..", "test"))
from edits import (
    MAX_BARS, MAX_NOTES, MAX_STEPS, WHOLE, add_slur, correction, delete_bar, insert_bar,
    insert_note, most_slurs, remove_slur, split_bar,
)
from harness import Server, apply_all
from wire import PORT, Client

FULL_BARS = int(sys.argv[1]) if len(sys.argv) > 1 else 2
NEW_BAR = insert_bar(0)


def timed(label, work):
    start = time.monotonic()
    result = work()
    print(f"{label}: {time.monotonic() - start:.2f} s", flush=True)
    return result


def new_note(bar):
    return insert_note((bar, 0), "F##4", WHOLE // 256)


def split(bar, note):
    return split_bar((bar, note), (64, 64), (64, 64))


def refusal(id, base, edit):
    return ann.submit(id, base, edit)["reason"]["code"]


with Server() as server:
    ann, away = Client("ann"), Client("away")
    away.hang_up()
    timed("bars", lambda: apply_all(ann, [NEW_BAR] * MAX_BARS))
    timed("notes", lambda: apply_all(ann, [new_note(0)] * MAX_NOTES + [new_note(1)] * MAX_NOTES))
    timed("slurs", lambda: apply_all(ann, most_slurs()))
    more_notes = [new_note(bar) for bar in range(2, FULL_BARS) for _ in range(MAX_NOTES)]
    timed(f"{len(more_notes)} more notes", lambda: apply_all(ann, more_notes))

    latest = ann.seen["revision"]
    assert refusal("slur", latest, add_slur((0, 255), (1, 255))) == "too_many_slurs"
    assert refusal("split", latest, split(0, 1)) == "too_many_bars"
    assert refusal("note", latest, new_note(0)) == "overflow"
    assert timed("an edit from revision 0", lambda: refusal("bar", 0, NEW_BAR)) == "too_many_bars"

    # A deleted bar leaves room for another, even one that's put before it.
    apply_all(ann, [delete_bar(MAX_BARS - 1)])
    assert ann.submit("late", latest, insert_bar(MAX_BARS - 1))["type"] == "applied"

    # Every step of this one moves every slur, and each of the next has two notes to follow.
    moves = correction([delete_bar(2), NEW_BAR, delete_bar(0), insert_bar(2)] * (MAX_STEPS // 4))
    timed("the longest correction", lambda: apply_all(ann, [moves]))
    removals = correction([remove_slur((0, n % 78), (1, n)) for n in range(MAX_STEPS)])
    before_slurs = MAX_BARS + 2 * MAX_NOTES
    reply = timed("one from an old revision", lambda: ann.submit("old", before_slurs, removals))
    assert reply["type"] == "applied", reply

    # These give each note of the first bar a bar of its own, and each split moves every slur.
    apply_all(ann, [correction([delete_bar(2)] * MAX_STEPS)] * 2)
    splits = correction([split(0, note) for note in reversed(range(MAX_STEPS))])
    reply = timed("the most splits", lambda: ann.submit("splits", before_slurs, splits))
    assert reply["type"] == "applied", reply
    code = timed("a split that missed them", lambda: refusal("last", before_slurs, split(0, 255)))
    assert code == "bar_split", code
    apply_all(ann, [split(MAX_STEPS, 0)])
    apply_all(ann, [correction([NEW_BAR] * (MAX_STEPS - 1))])

    server.kill()
    timed("a restart", server.start)
    timed("catching up", away.connect)
    newcomer = timed("a snapshot", lambda: Client("newcomer"))
    assert ann.score() == away.score() == newcomer.score()

    command = [os.environ["PROGRAM"], "client", "--server", f"127.0.0.1:{PORT}", "--name", "bob"]
    commands = f"delete_bar {2 * MAX_STEPS + 1}\nshow\n".encode()  # Every slur ends in that bar.
    shown = timed("the test client", lambda: subprocess.check_output(command, input=commands))
    assert shown.count(b"\nbar ") == MAX_BARS - 1 and b"slur" not in shown
