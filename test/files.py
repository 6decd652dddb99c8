#!/usr/bin/env python3
"""Opens and saves layouts with the built program on a real disk, where its limits are enforced."""
import contextlib
import fcntl
import os
import pathlib
import pty
import select
import shutil
import struct
import subprocess
import tempfile
import termios
import time

PROGRAM = os.path.abspath(os.environ["PROGRAM"])


@contextlib.contextmanager
def garden(folder, name):
    """Opens a file at 80 by 24. Gives a function that presses keys and waits for a text."""
    keyboard, terminal = pty.openpty()
    fcntl.ioctl(terminal, termios.TIOCSWINSZ, struct.pack("4H", 24, 80, 0, 0))
    program = subprocess.Popen(
        [PROGRAM, name], cwd=folder, stdin=terminal, stdout=terminal, env={"TERM": "xterm"}
    )
    os.close(terminal)

    def press(keys, text):
        os.write(keyboard, keys)
        deadline = time.monotonic() + 20
        drawn = b""
        while text not in drawn:
            assert time.monotonic() < deadline, f"{keys} didn't show {text}, but {drawn[-300:]}"
            if select.select([keyboard], [], [], 0.05)[0]:
                drawn += os.read(keyboard, 1 << 16)

    try:
        press(b"", b"PAUSED")
        yield press
    finally:
        program.kill()
        program.wait()
        os.close(keyboard)


with tempfile.TemporaryDirectory() as temporary:
    top = pathlib.Path(temporary)
    maze = top / "mazes" / "maze.txt"
    largest = ("*#o" + "." * 197 + "\n") * 150
    maze.parent.mkdir()
    maze.write_text(largest)

    # The folder that's removed and put back may be the current one.
    for folder, name in [(top, "mazes/maze.txt"), (maze.parent, "maze.txt")]:
        with garden(folder, name) as press:
            shutil.rmtree(maze.parent)
            press(b"v", b"Couldn't save")
            maze.parent.mkdir()
            press(b"gv", b"Saved to")
            assert maze.read_text() == largest and os.listdir(maze.parent) == ["maze.txt"]

    # A link uses up a name, even if it leads nowhere.
    (top / "garden-1.txt").symlink_to(maze)
    (top / "garden-2.txt").symlink_to("nowhere")
    with garden(top, str(maze)) as press:
        press(b"rv", b"Saved to ./garden-3.txt")
    assert len((top / "garden-3.txt").read_bytes()) == 902
    assert maze.read_text() == largest and len(os.listdir(top)) == 4
