"""Fills a server's memory, for the scripts that check what it does then."""
import itertools
import uuid

from wire import WHOLE, Client, correction, place, start_server

METER = {"beats": 4, "unit": 4}
NEW_PITCH = {"op": "set_pitch", "at": place(0, 0), "pitch": "D4"}


def new_bar(bar, note_count):
    ticks = WHOLE // (32 if note_count <= 32 else 256)
    note = {"op": "insert_note", "at": place(bar, 0), "pitch": "C4", "ticks": ticks}
    return correction([{"op": "insert_bar", "bar": bar, "meter": METER}] + [note] * note_count)


def in_corrections(steps, size):
    steps = iter(steps)
    while batch := list(itertools.islice(steps, size)):
        yield correction(batch)


def is_unavailable(reply):
    return reply["type"] == "error" and reply["code"] == "unavailable"


def apply_until_full(client, edits):
    """Makes each edit from the latest revision. Returns whether they all applied."""
    for edit in edits:
        base = client.seen["revision"]
        reply = client.submit(str(base), base, edit)
        if is_unavailable(reply):
            return False
        assert reply["type"] == "applied", reply
    return True


def expect_replies(client, edits):
    """Each edit has to get a reply, on a new connection, and then a new client the score."""
    for edit in edits:
        client.connect()
        reply = client.submit(uuid.uuid4().hex, client.seen["revision"], edit)
        assert reply["type"] in ["applied", "refused"] or is_unavailable(reply), reply
    assert Client("newcomer").score() == client.score()


def restart(server, client):
    """Stops the server cleanly, and returns a new one, which has to send the client's score."""
    client.hang_up()
    server.terminate()
    assert server.wait() == 0, "the server didn't stop cleanly"
    server = start_server()
    try:
        assert Client("newcomer").score() == client.score()
        client.connect()
    except BaseException:
        server.kill()
        raise
    return server
