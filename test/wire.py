"""A second client, for the scripts. It checks the protocol, and shares no code with the server."""
import json
import os
import socket

PORT = int(os.environ["PORT"])


class Client:
    def __init__(self, name):
        self.name = name
        self.seen = None
        self.changes = []  # the author and id of each change that has arrived
        self.connect()

    def connect(self):
        self.socket = socket.create_connection(("127.0.0.1", PORT), timeout=120)
        self.lines = self.socket.makefile("rb")
        if self.seen is None:
            self.bars = []
            self.slurs = []  # Each holds its two notes themselves, and not their positions.
        self.send(type="hello", name=self.name, seen=self.seen)
        self.expect_synced()

    def hang_up(self):
        self.socket = self.lines = None

    def send(self, **request):
        self.socket.sendall(json.dumps(request).encode() + b"\n")

    def submit(self, id, base, edit):
        self.send(type="submit", id=id, base=base, edit=edit)
        return self.reply()

    def sync(self):
        self.send(type="sync")
        self.expect_synced()

    def expect_synced(self):
        reply = self.reply()
        assert reply == {"type": "synced", **self.seen}, reply

    def reply(self):
        while True:
            line = self.lines.readline()
            if not line.endswith(b"\n"):
                raise ConnectionError("the server closed the connection")
            message = json.loads(line)
            kind = message["type"]
            if kind == "bar":
                self.bars.append({"meter": message["meter"], "notes": message["notes"]})
            elif kind == "slur":
                self.slurs.append(self.ends(message))
            elif kind == "change":
                assert message["revision"] == self.seen["revision"] + 1, message
                self.changes.append((message["author"], message["id"]))
                self.apply(message["edit"])
            elif kind != "snapshot":
                return message
            if "digest" in message:
                self.seen = {"revision": message["revision"], "digest": message["digest"]}

    def note(self, at):
        return self.bars[at["bar"]]["notes"][at["note"]]

    def ends(self, slur):
        return self.note(slur["from"]), self.note(slur["to"])

    def drop_slurs_on(self, notes):
        gone = {id(note) for note in notes}
        self.slurs = [(a, b) for a, b in self.slurs if id(a) not in gone and id(b) not in gone]

    def apply(self, edit):
        op, at = edit["op"], edit.get("at")
        if op == "correction":
            for step in edit["steps"]:
                self.apply(step)
        elif op == "insert_bar":
            self.bars.insert(edit["bar"], {"meter": edit["meter"], "notes": []})
        elif op == "delete_bar":
            self.drop_slurs_on(self.bars.pop(edit["bar"])["notes"])
        elif op == "set_meter":
            self.bars[edit["bar"]]["meter"] = edit["meter"]
        elif op == "split_bar":
            notes = self.bars[at["bar"]]["notes"]
            self.bars[at["bar"]] = {"meter": edit["first"], "notes": notes[:at["note"]]}
            self.bars.insert(at["bar"] + 1, {"meter": edit["second"], "notes": notes[at["note"]:]})
        elif op == "insert_note":
            note = {"pitch": edit["pitch"], "ticks": edit["ticks"]}
            self.bars[at["bar"]]["notes"].insert(at["note"], note)
        elif op == "delete_note":
            self.drop_slurs_on([self.bars[at["bar"]]["notes"].pop(at["note"])])
        elif op == "set_pitch":
            self.note(at)["pitch"] = edit["pitch"]
            if edit["pitch"] == "rest":
                self.drop_slurs_on([self.note(at)])
        elif op == "set_length":
            self.note(at)["ticks"] = edit["ticks"]
        elif op == "add_slur":
            self.slurs.append(self.ends(edit))
        else:
            assert op == "remove_slur", op
            start, end = self.ends(edit)
            self.slurs = [(a, b) for a, b in self.slurs if a is not start or b is not end]

    def slur_places(self):
        places = {
            id(note): (bar, index)
            for bar, contents in enumerate(self.bars)
            for index, note in enumerate(contents["notes"])
        }
        return [(places[id(a)], places[id(b)]) for a, b in self.slurs]

    def score(self):
        return self.seen, self.bars, self.slur_places()
