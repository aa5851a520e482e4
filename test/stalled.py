#!/usr/bin/env python3
"""Clients that stop reading mustn't use up the memory that edits need.

The score has as many slurs as it may. An argument sets how many bars it has, and with 10000 this
takes about a minute.
"""
import json
import os
import socket
import sys

sys.dont_write_bytecode = True
from wire import PORT, WHOLE, Client, correction, place, start_server

MAX_NOTES, MAX_SLURS = 256, 20_000
BARS = int(sys.argv[1]) if len(sys.argv) > 1 else 100
NEW_BAR = {"op": "insert_bar", "bar": 0, "meter": {"beats": 4, "unit": 4}}
NEW_PITCH = {"op": "set_pitch", "at": place(0, 0), "pitch": "D4"}
TURNED_AWAY = b'{"type":"error","code":"unavailable"'
MIN_CLIENTS = 16  # The server has to have room for these, so turning everyone away won't do.


def apply(edit):
    base = ann.seen["revision"]
    reply = ann.submit(f"e{base}", base, edit)
    assert reply["type"] == "applied", reply


def slur(op, number):
    first, last = divmod(number, MAX_NOTES)
    return {"op": op, "from": place(0, first), "to": place(1, last)}


def write_notes():
    for _ in range(2):
        apply(NEW_BAR)
    for bar in [0, 1] * MAX_NOTES:
        apply({"op": "insert_note", "at": place(bar, 0), "pitch": "C4", "ticks": WHOLE // 256})


def write_slurs_and_bars():
    for number in range(MAX_SLURS):
        apply(slur("add_slur", number))
    for _ in range(BARS - 2):
        apply({**NEW_BAR, "bar": 2})


def stalled_client(seen):
    """Says hello, and reads only the start of the reply. Returns none if it's turned away."""
    stalled = socket.socket()
    stalled.settimeout(30)
    stalled.setsockopt(socket.SOL_SOCKET, socket.SO_RCVBUF, 2_048)
    stalled.connect(("127.0.0.1", PORT))
    stalled.sendall(json.dumps({"type": "hello", "name": "slow", "seen": seen}).encode() + b"\n")
    start = stalled.recv(len(TURNED_AWAY), socket.MSG_WAITALL)
    return None if start == TURNED_AWAY else stalled


def fill_with_stalled_clients(seen, edits):
    """Takes every place that the server has, each at a revision of its own. Returns how many."""
    stalled = []
    while True:
        for edit in edits:
            apply(edit)
        client = stalled_client(seen)
        if client is None:
            return len(stalled)
        stalled.append(client)


os.environ["STET_MEMORY"] = "64M"
server = start_server()
try:
    ann = Client("ann")
    empty = ann.seen
    write_notes()
    before_corrections = ann.seen
    for _ in range(300):  # That's more than the network will hold for a client.
        apply(correction([NEW_PITCH] * 256))
    after_corrections = ann.seen
    write_slurs_and_bars()

    # A list that has just grown has the most room to spare, so these end by adding to one.
    redraw_slur = [slur("remove_slur", 0), slur("add_slur", 0)]
    replace_bar = [{"op": "delete_bar", "bar": 2}, {**NEW_BAR, "bar": 2}]
    catching_up = [(seen, [NEW_PITCH]) for seen in [empty, before_corrections, after_corrections]]
    for seen, edits in [(None, redraw_slur), (None, replace_bar)] + catching_up:
        assert fill_with_stalled_clients(seen, edits) >= MIN_CLIENTS
        server.kill()
        server.wait()
        server = start_server()
        ann.connect()
finally:
    server.kill()
