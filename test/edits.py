"""Builds edits as they go on the wire. A place is (bar, note), and a meter is (beats, unit)."""
import itertools

WHOLE = 80_640  # ticks
MAX_BARS, MAX_NOTES, MAX_SLURS, MAX_STEPS = 10_000, 256, 20_000, 256


def _place(at):
    return {"bar": at[0], "note": at[1]}


def _meter(meter):
    return {"beats": meter[0], "unit": meter[1]}


def insert_bar(bar, meter=(4, 4)):
    return {"op": "insert_bar", "bar": bar, "meter": _meter(meter)}


def delete_bar(bar):
    return {"op": "delete_bar", "bar": bar}


def set_meter(bar, meter):
    return {"op": "set_meter", "bar": bar, "meter": _meter(meter)}


def split_bar(at, first, second):
    return {"op": "split_bar", "at": _place(at), "first": _meter(first), "second": _meter(second)}


def insert_note(at, pitch, ticks=WHOLE // 4):
    return {"op": "insert_note", "at": _place(at), "pitch": pitch, "ticks": ticks}


def delete_note(at):
    return {"op": "delete_note", "at": _place(at)}


def set_pitch(at, pitch):
    return {"op": "set_pitch", "at": _place(at), "pitch": pitch}


def set_length(at, ticks):
    return {"op": "set_length", "at": _place(at), "ticks": ticks}


def add_slur(start, end):
    return {"op": "add_slur", "from": _place(start), "to": _place(end)}


def remove_slur(start, end):
    return {"op": "remove_slur", "from": _place(start), "to": _place(end)}


def correction(steps):
    return {"op": "correction", "steps": steps}


def in_corrections(steps, size=MAX_STEPS):
    steps = iter(steps)
    while batch := list(itertools.islice(steps, size)):
        yield correction(batch)


def bar_of_notes(bar, note_count):
    ticks = WHOLE // (32 if note_count <= 32 else 256)
    return correction([insert_bar(bar)] + [insert_note((bar, 0), "C4", ticks)] * note_count)


def most_slurs(note_count=MAX_NOTES):
    """Draws as many slurs as a score may have, between two first bars of that many notes."""
    ends = (divmod(number, note_count) for number in range(MAX_SLURS))
    return (add_slur((0, start), (1, end)) for start, end in ends)
