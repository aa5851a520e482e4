#!/usr/bin/env python3
"""Builds a score with as many bars and slurs as it may have, and tries each request on it.

It takes about a minute. Run it in an empty folder, with PROGRAM and PORT set.
An argument sets how many of its bars are filled with as many notes as they may have.
"""
import os
import subprocess
import sys
import time

sys.dont_write_bytecode = True
sys.path.insert(0, os.path.join(os.path.dirname(__file__), "..", "test"))
from wire import PORT, WHOLE, Client, correction, place, start_server

MAX_BARS, MAX_NOTES, MAX_SLURS, MAX_STEPS = 10_000, 256, 20_000, 256
FULL_BARS = int(sys.argv[1]) if len(sys.argv) > 1 else 2
NEW_BAR = {"op": "insert_bar", "bar": 0, "meter": {"beats": 4, "unit": 4}}


def timed(label, work):
    start = time.monotonic()
    result = work()
    print(f"{label}: {time.monotonic() - start:.2f} s", flush=True)
    return result


def new_note(bar):
    return {"op": "insert_note", "at": place(bar, 0), "pitch": "F##4", "ticks": WHOLE // 256}


def new_slur(first, last):
    return {"op": "add_slur", "from": place(0, first), "to": place(1, last)}


def split(bar, note):
    meter = {"beats": 64, "unit": 64}
    return {"op": "split_bar", "at": place(bar, note), "first": meter, "second": meter}


def submit_all(edits):
    for edit in edits:
        base = ann.seen["revision"]
        reply = ann.submit(f"e{base}", base, edit)
        assert reply["type"] == "applied", reply


def refusal(id, base, edit):
    return ann.submit(id, base, edit)["reason"]["code"]


server = start_server()
try:
    ann, away = Client("ann"), Client("away")
    away.hang_up()
    timed("bars", lambda: submit_all([NEW_BAR] * MAX_BARS))
    timed("notes", lambda: submit_all(new_note(b) for b in range(2) for _ in range(MAX_NOTES)))
    timed("slurs", lambda: submit_all(new_slur(*divmod(n, MAX_NOTES)) for n in range(MAX_SLURS)))
    more_notes = [new_note(bar) for bar in range(2, FULL_BARS) for _ in range(MAX_NOTES)]
    timed(f"{len(more_notes)} more notes", lambda: submit_all(more_notes))

    latest = ann.seen["revision"]
    assert refusal("slur", latest, new_slur(255, 255)) == "too_many_slurs"
    assert refusal("split", latest, split(0, 1)) == "too_many_bars"
    assert refusal("note", latest, new_note(0)) == "overflow"
    assert timed("an edit from revision 0", lambda: refusal("bar", 0, NEW_BAR)) == "too_many_bars"

    # A deleted bar leaves room for another, even one that's put before it.
    submit_all([{"op": "delete_bar", "bar": MAX_BARS - 1}])
    assert ann.submit("late", latest, {**NEW_BAR, "bar": MAX_BARS - 1})["type"] == "applied"

    # Every step of this one moves every slur, and each of the next has two notes to follow.
    moves = correction([{"op": "delete_bar", "bar": 2}, NEW_BAR, {"op": "delete_bar", "bar": 0},
                        {**NEW_BAR, "bar": 2}] * (MAX_STEPS // 4))
    timed("the longest correction", lambda: submit_all([moves]))
    removals = correction([{**new_slur(n % 78, n), "op": "remove_slur"} for n in range(MAX_STEPS)])
    before_slurs = MAX_BARS + 2 * MAX_NOTES
    reply = timed("one from an old revision", lambda: ann.submit("old", before_slurs, removals))
    assert reply["type"] == "applied", reply

    # These give each note of the first bar a bar of its own, and each split moves every slur.
    submit_all([correction([{"op": "delete_bar", "bar": 2}] * MAX_STEPS)] * 2)
    splits = correction([split(0, note) for note in reversed(range(MAX_STEPS))])
    reply = timed("the most splits", lambda: ann.submit("splits", before_slurs, splits))
    assert reply["type"] == "applied", reply
    code = timed("a split that missed them", lambda: refusal("last", before_slurs, split(0, 255)))
    assert code == "bar_split", code
    submit_all([split(MAX_STEPS, 0)])
    submit_all([correction([NEW_BAR] * (MAX_STEPS - 1))])

    server.kill()
    server.wait()
    server = timed("a restart", start_server)
    timed("catching up", away.connect)
    newcomer = timed("a snapshot", lambda: Client("newcomer"))
    assert ann.score() == away.score() == newcomer.score()

    command = [os.environ["PROGRAM"], "client", "--server", f"127.0.0.1:{PORT}", "--name", "bob"]
    commands = f"delete_bar {2 * MAX_STEPS + 1}\nshow\n".encode()  # Every slur ends in that bar.
    shown = timed("the test client", lambda: subprocess.check_output(command, input=commands))
    assert shown.count(b"\nbar ") == MAX_BARS - 1 and b"slur" not in shown
finally:
    server.kill()
