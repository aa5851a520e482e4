"""Runs the built server for the scripts, and submits their edits."""
import os
import shutil
import subprocess
import uuid

from wire import PORT, Client


def serve_command(port=PORT):
    return [os.environ["PROGRAM"], "serve", "--listen", f"127.0.0.1:{port}", "--data", "data"]


class Server:
    """Runs for the length of a `with` block, on the folder ./data, which is then removed."""

    def __init__(self, memory=None):
        self.memory = memory  # STET_MEMORY, from the next start on

    def __enter__(self):
        self.start()
        return self

    def __exit__(self, *failure):
        self.kill()
        shutil.rmtree("data")

    def start(self):
        env = {**os.environ, "STET_MEMORY": self.memory} if self.memory else None
        self.process = subprocess.Popen(serve_command(), stdout=subprocess.PIPE, env=env)
        assert self.process.stdout.readline().startswith(b"listening"), "the server didn't start"

    def stop(self, timeout=None):
        self.process.terminate()
        assert self.process.wait(timeout) == 0, "the server didn't stop cleanly"

    def kill(self):
        self.process.kill()
        self.process.wait()

    def kill_and_start(self):
        self.kill()
        self.start()


def is_unavailable(reply):
    return reply["type"] == "error" and reply["code"] == "unavailable"


def apply_until_full(client, edits):
    """Makes each edit from the latest revision. Returns whether there was room for them all."""
    for edit in edits:
        base = client.seen["revision"]
        reply = client.submit(str(base), base, edit)
        if is_unavailable(reply):
            return False
        assert reply["type"] == "applied", reply
    return True


def apply_all(client, edits):
    assert apply_until_full(client, edits), "an edit got `unavailable`"


def expect_replies(client, edits):
    """Each edit has to get a reply, on a new connection, and then a new client the score."""
    for edit in edits:
        client.connect()
        reply = client.submit(uuid.uuid4().hex, client.seen["revision"], edit)
        assert reply["type"] in ["applied", "refused"] or is_unavailable(reply), reply
    assert Client("newcomer").score() == client.score()


def expect_score_after_restart(server, client):
    """Stops the server cleanly and starts it again. It then has to send the client's score."""
    client.hang_up()
    server.stop()
    server.start()
    assert Client("newcomer").score() == client.score()
    client.connect()
