#!/usr/bin/env python3
"""Sixteen engravers edit a few bars at once, dropping connections, while the server is killed."""
import random
import sys
import time
from concurrent.futures import ThreadPoolExecutor

sys.dont_write_bytecode = True
from edits import (
    WHOLE, add_slur, correction, delete_bar, delete_note, insert_bar, insert_note, remove_slur,
    set_length, set_meter, set_pitch, split_bar,
)
from harness import Server
from wire import Client

ENGRAVERS = 16
EDITS_EACH = 150


def random_step(client, rng):
    def somewhere():
        bar = rng.randrange(len(client.bars))
        return bar, rng.randint(0, len(client.bars[bar]["notes"]))

    meter = (rng.randint(2, 4), 4)
    if len(client.bars) < 4:
        return insert_bar(rng.randint(0, len(client.bars)), meter)

    at, pitch = somewhere(), rng.choice(["C4", "F#4", "Bb3", "E5", "rest"])
    ticks = WHOLE // rng.choice([4, 8, 12])
    slur = (at, somewhere())
    return rng.choice(
        6 * [insert_note(at, pitch, ticks)]
        + 6 * [add_slur(*slur)]
        + [
            remove_slur(*rng.choice(client.slur_places() or [slur])),
            delete_note(at),
            set_pitch(at, pitch),
            set_length(at, ticks),
            set_meter(at[0], meter),
            split_bar(at, meter, (5, 8)),
            delete_bar(at[0]),
        ]
    )


def random_edit(client, rng):
    if rng.random() < 0.7:
        return random_step(client, rng)

    # This one's new bar is overfull until its last step.
    bar = rng.randint(0, len(client.bars))
    new_bar = [
        insert_bar(bar, (2, 4)),
        insert_note((bar, 0), "A4", WHOLE),
        set_length((bar, 0), WHOLE // 4),
    ]
    steps = [random_step(client, rng) for _ in range(rng.randint(1, 3))]
    return correction(steps + new_bar if len(client.bars) < 6 else steps)


def until_answered(client, request):
    deadline = time.monotonic() + 60
    while time.monotonic() < deadline:
        try:
            if client.socket is None:
                client.connect()
            return client.submit(**request)
        except ConnectionError:
            client.hang_up()
            time.sleep(0.05)
    raise TimeoutError("the server didn't come back")


def engrave(client):
    """Returns the revision of each edit that the client was told had applied."""
    rng, applied = random.Random(client.name), {}
    for number in range(EDITS_EACH):
        request = dict(id=f"e{number}", base=client.seen["revision"], edit=random_edit(client, rng))
        reply = until_answered(client, request)
        if rng.random() < 0.1:
            client.hang_up()
            assert until_answered(client, request) == reply, "a resent edit got another answer"
        if reply["type"] == "applied":
            applied[reply["revision"]] = (client.name, request["id"])
        else:
            assert reply["type"] == "refused" and reply["message"], reply
        for bar in client.bars:
            used = sum(note["ticks"] for note in bar["notes"])
            assert used * bar["meter"]["unit"] <= WHOLE * bar["meter"]["beats"], bar
    return applied


with Server() as server:
    clients = [Client(f"engraver-{number}") for number in range(ENGRAVERS)]
    with ThreadPoolExecutor(ENGRAVERS) as pool:
        work = [pool.submit(engrave, client) for client in clients]
        while clients[0].seen["revision"] < 200 and not work[0].done():
            time.sleep(0.005)
        server.kill_and_start()
        applied = {revision: edit for each in work for revision, edit in each.result().items()}

    newcomer = Client("newcomer")
    for client in clients:
        client.connect()
        assert client.score() == newcomer.score(), f"{client.name} has a different score"
        assert client.changes == [applied[revision] for revision in sorted(applied)]

    server.stop(timeout=10)
    print(f"{len(applied)} edits applied, and everyone has the same score")
