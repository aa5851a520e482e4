#!/usr/bin/env python3
"""Clients that stop reading mustn't use up the memory that edits need, even on the largest score."""
import json
import os
import socket
import sys

sys.dont_write_bytecode = True
from wire import PORT, WHOLE, Client, place, start_server

MAX_NOTES, MAX_SLURS = 256, 20_000
STALLED_CLIENTS = 150
NEW_BAR = {"op": "insert_bar", "bar": 0, "meter": {"beats": 4, "unit": 4}}


def apply(edit):
    base = ann.seen["revision"]
    reply = ann.submit(f"e{base}", base, edit)
    assert reply["type"] == "applied", reply


def slur(op, number):
    first, last = divmod(number, MAX_NOTES)
    return {"op": op, "from": place(0, first), "to": place(1, last)}


def write_score():
    for _ in range(2):
        apply(NEW_BAR)
    for bar in [0, 1] * MAX_NOTES:
        apply({"op": "insert_note", "at": place(bar, 0), "pitch": "C4", "ticks": WHOLE // 256})
    for number in range(MAX_SLURS):
        apply(slur("add_slur", number))


def stalled_client():
    """Says hello, and reads only the first byte of the reply."""
    stalled = socket.socket()
    stalled.settimeout(30)
    stalled.setsockopt(socket.SOL_SOCKET, socket.SO_RCVBUF, 2_048)
    stalled.connect(("127.0.0.1", PORT))
    stalled.sendall(json.dumps({"type": "hello", "name": "slow"}).encode() + b"\n")
    stalled.recv(1)
    return stalled


os.environ["STET_MEMORY"] = "64M"
server = start_server()
try:
    ann = Client("ann")
    write_score()
    stalled = []
    for _ in range(STALLED_CLIENTS):
        apply({"op": "set_pitch", "at": place(0, 0), "pitch": "D4"})
        stalled.append(stalled_client())
finally:
    server.kill()
