#!/usr/bin/env python3
"""A second server on the same folder exits with 3, and leaves the first one alone."""
import subprocess
import sys

sys.dont_write_bytecode = True
from edits import insert_bar
from harness import Server, apply_all, serve_command
from wire import PORT, Client

with Server():
    ann = Client("ann")
    apply_all(ann, [insert_bar(0)] * 10)
    assert subprocess.run(serve_command(PORT + 1), timeout=60).returncode == 3
    assert Client("newcomer").score() == ann.score()
