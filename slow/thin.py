#!/usr/bin/env python3
"""Times keys in the longest, thinnest dish, after its window is dragged a row at a time.

It needs an optimized build and a quiet machine:  stet build && PROGRAM=tmp/main slow/thin.py
"""
import pathlib
import sys
import tempfile

sys.path.insert(0, str(pathlib.Path(__file__).resolve().parent.parent / "test"))
from terminal import Terminal

with tempfile.NamedTemporaryFile("w") as layout:
    print("." * 30_000, file=layout, flush=True)
    with Terminal(layout.name) as terminal:
        terminal.watch(10, b"PAUSED")
        for rows in range(5, 25):
            terminal.resize(80, rows)
            terminal.watch(0.3)

        # That's how many a dish of three rows has.
        terminal.press(b"g ", b"270,000 specks", seconds=10)
        for _ in range(5):
            terminal.watch(1)
            terminal.press(b" ", b"PAUSED", seconds=1)
            terminal.press(b" ")
