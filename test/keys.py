#!/usr/bin/env python3
"""Checks that the built program answers keys promptly in a terminal that fills a large screen."""
import fcntl
import os
import pty
import select
import struct
import subprocess
import termios
import time

# Scripts may get an unoptimized build, which is several times slower, and a busy machine.
ALLOWED_SECONDS = 1.0

keyboard, terminal = pty.openpty()
fcntl.ioctl(terminal, termios.TIOCSWINSZ, struct.pack("4H", 56, 200, 0, 0))
program = subprocess.Popen(
    [os.environ["PROGRAM"]],
    stdin=terminal,
    stdout=terminal,
    env={"TERM": "xterm-256color", "COLORTERM": "truecolor"},
)
os.close(terminal)


def watch(seconds, text=None):
    """Reads the screen for this long, or until the text is drawn. Returns whether it was."""
    deadline = time.monotonic() + seconds
    recent = b""
    while time.monotonic() < deadline:
        if select.select([keyboard], [], [], 0.005)[0]:
            recent = recent[-100:] + os.read(keyboard, 1 << 16)
            if text and text in recent:
                return True
    return False


def expect_pause_after(keys):
    os.write(keyboard, keys + b" ")
    start = time.monotonic()
    assert watch(ALLOWED_SECONDS, b"PAUSED"), f"the screen was slow to answer {keys}"
    print(f"{keys} took {time.monotonic() - start:.3f} s")
    os.write(keyboard, b" ")
    watch(0.5)


try:
    assert watch(10, b"specks"), "it didn't start"
    watch(2)
    for keys in [b"", b"o", b"dLLNNd", b"w", b"m", b"r", b"r", b"r"]:
        expect_pause_after(keys)

    # A key that's held down mustn't build up a backlog.
    for _ in range(90):
        os.write(keyboard, b"l")
        watch(1 / 30)
    expect_pause_after(b"")

    os.write(keyboard, b"q")
    try:
        watch(10)
    except OSError:
        pass  # On Linux, this is how a read says that the program has closed the terminal.
    assert program.wait(10) == 0
finally:
    program.kill()
