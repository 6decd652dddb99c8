#!/usr/bin/env python3
"""Checks that the built program answers keys promptly in a terminal that fills a large screen."""
import time

from terminal import Terminal

# Scripts may get an unoptimized build, which is several times slower, and a busy machine.
ALLOWED_SECONDS = 1.0


def expect_pause_after(terminal, keys):
    start = time.monotonic()
    terminal.press(keys + b" ", b"PAUSED", ALLOWED_SECONDS)
    print(f"{keys} took {time.monotonic() - start:.3f} s")
    terminal.press(b" ")
    terminal.watch(0.5)


true_color = {"TERM": "xterm-256color", "COLORTERM": "truecolor"}
with Terminal(columns=200, rows=56, env=true_color) as terminal:
    terminal.watch(10, b"specks")
    terminal.watch(2)
    for keys in [b"", b"o", b"dLLNNd", b"w", b"m", b"r", b"r", b"r"]:
        expect_pause_after(terminal, keys)

    # A key that's held down mustn't build up a backlog.
    for _ in range(90):
        terminal.press(b"l")
        terminal.watch(1 / 30)
    expect_pause_after(terminal, b"")

    terminal.press(b"q")
    assert terminal.exit_code() == 0
