#!/usr/bin/env python3
"""Times keys in the longest, thinnest dish, after its window is dragged a row at a time.

It needs an optimized build and a quiet machine:  stet build && PROGRAM=tmp/main slow/thin.py
"""
import fcntl
import os
import pty
import select
import signal
import struct
import subprocess
import tempfile
import termios
import time

keyboard, terminal = pty.openpty()


def set_rows(rows):
    fcntl.ioctl(terminal, termios.TIOCSWINSZ, struct.pack("4H", rows, 80, 0, 0))


def watch(seconds, text=None):
    """Reads the screen for this long, or until the text is drawn. Returns whether it was."""
    deadline = time.monotonic() + seconds
    drawn = b""
    while time.monotonic() < deadline:
        if select.select([keyboard], [], [], 0.005)[0]:
            drawn += os.read(keyboard, 1 << 16)
            if text and text in drawn:
                return True
    return False


with tempfile.NamedTemporaryFile("w") as layout:
    print("." * 30_000, file=layout, flush=True)
    set_rows(24)
    program = subprocess.Popen(
        [os.environ["PROGRAM"], layout.name], stdin=terminal, stdout=terminal, env={"TERM": "xterm"}
    )
    try:
        assert watch(10, b"PAUSED"), "it didn't start"
        for rows in range(5, 25):
            set_rows(rows)
            program.send_signal(signal.SIGWINCH)
            watch(0.3)

        os.write(keyboard, b"g ")
        assert watch(10, b"270,000 specks"), "the dish isn't three rows high"
        for _ in range(5):
            watch(1)
            os.write(keyboard, b" ")
            assert watch(1, b"PAUSED"), "a key took over a second"
            os.write(keyboard, b" ")
    finally:
        program.kill()
