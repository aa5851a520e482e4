#!/usr/bin/env python3
"""Clients that stop reading mustn't use up the memory that edits need.

The score has as many slurs as it may. An argument sets how many bars it has, and with 10000 this
takes about a minute.
"""
import json
import socket
import sys

sys.dont_write_bytecode = True
from edits import (
    MAX_NOTES, MAX_STEPS, WHOLE, add_slur, correction, delete_bar, insert_bar, insert_note,
    most_slurs, remove_slur, set_pitch,
)
from harness import Server, apply_all
from wire import PORT, Client

BARS = int(sys.argv[1]) if len(sys.argv) > 1 else 100
NEW_PITCH = set_pitch((0, 0), "D4")
TURNED_AWAY = b'{"type":"error","code":"unavailable"'
MIN_CLIENTS = 16  # The server has to have room for these, so turning everyone away won't do.


def stalled_client(seen):
    """Says hello, and reads only the start of the reply. Returns none if it's turned away."""
    stalled = socket.socket()
    stalled.settimeout(30)
    stalled.setsockopt(socket.SOL_SOCKET, socket.SO_RCVBUF, 2_048)
    stalled.connect(("127.0.0.1", PORT))
    stalled.sendall(json.dumps({"type": "hello", "name": "slow", "seen": seen}).encode() + b"\n")
    start = stalled.recv(len(TURNED_AWAY), socket.MSG_WAITALL)
    return None if start == TURNED_AWAY else stalled


def fill_with_stalled_clients(seen, edits):
    """Takes every place that the server has, each at a revision of its own. Returns how many."""
    stalled = []
    while True:
        apply_all(ann, edits)
        client = stalled_client(seen)
        if client is None:
            return len(stalled)
        stalled.append(client)


with Server(memory="64M") as server:
    ann = Client("ann")
    empty = ann.seen
    apply_all(ann, [insert_bar(0)] * 2)
    apply_all(ann, [insert_note((bar, 0), "C4", WHOLE // 256) for bar in [0, 1]] * MAX_NOTES)
    before_corrections = ann.seen

    # That's more than the network will hold for a client.
    apply_all(ann, [correction([NEW_PITCH] * MAX_STEPS)] * 300)
    after_corrections = ann.seen
    apply_all(ann, most_slurs())
    apply_all(ann, [insert_bar(2)] * (BARS - 2))

    # A list that has just grown has the most room to spare, so these end by adding to one.
    redraw_slur = [remove_slur((0, 0), (1, 0)), add_slur((0, 0), (1, 0))]
    replace_bar = [delete_bar(2), insert_bar(2)]
    catching_up = [(seen, [NEW_PITCH]) for seen in [empty, before_corrections, after_corrections]]
    for seen, edits in [(None, redraw_slur), (None, replace_bar)] + catching_up:
        assert fill_with_stalled_clients(seen, edits) >= MIN_CLIENTS
        server.kill_and_start()
        ann.connect()
