#!/usr/bin/env python3
"""Opens and saves layouts with the built program on a real disk, where its limits are enforced."""
import contextlib
import os
import pathlib
import shutil
import subprocess
import tempfile
import threading

from terminal import PROGRAM, Terminal


@contextlib.contextmanager
def garden(folder, name, pass_fds=()):
    """Opens a file at 80 by 24. Gives a function that presses keys and waits for a text."""
    with Terminal(name, cwd=folder, pass_fds=pass_fds) as terminal:
        terminal.watch(20, b"PAUSED")
        yield terminal.press


with tempfile.TemporaryDirectory() as temporary:
    top = pathlib.Path(temporary)
    maze = top / "mazes" / "maze.txt"
    largest = ("*#o" + "." * 197 + "\n") * 150
    maze.parent.mkdir()
    maze.write_text(largest)

    # The folder that's removed and put back may be the current one.
    for folder, name in [(top, "mazes/maze.txt"), (maze.parent, "maze.txt")]:
        with garden(folder, name) as press:
            shutil.rmtree(maze.parent)
            press(b"v", b"Couldn't save")
            maze.parent.mkdir()
            # Only the cells that change are drawn, so the old notice has to go before the new one.
            press(b"g", b"pause")
            press(b"v", b"Saved to")
            assert maze.read_text() == largest and os.listdir(maze.parent) == ["maze.txt"]

    # A link uses up a name, even if it leads nowhere.
    (top / "garden-1.txt").symlink_to(maze)
    (top / "garden-2.txt").symlink_to("nowhere")
    with garden(top, str(maze)) as press:
        press(b"rv", b"Saved to ./garden-3.txt")
    assert len((top / "garden-3.txt").read_bytes()) == 902
    assert maze.read_text() == largest and len(os.listdir(top)) == 4


@contextlib.contextmanager
def folder_with_maze():
    with tempfile.TemporaryDirectory() as temporary:
        maze = pathlib.Path(temporary) / "maze.txt"
        maze.write_text(largest)
        yield maze.parent, maze


# An edit survives, even one in place that keeps the file's size.
with folder_with_maze() as (top, maze), garden(top, "maze.txt") as press:
    press(b"ov", b"Saved to")
    edited = maze.read_text().replace(".", "#", 1)
    maze.write_text(edited)
    press(b"v", b"alone")
    assert maze.read_text() == edited and sorted(os.listdir(top)) == ["garden-1.txt", "maze.txt"]

# So does a link that takes the name, though the limits don't allow where it leads.
for diary in [None, largest]:
    for name, new_name in [("maze.txt", "garden-1.txt"), ("garden-1.txt", "garden-2.txt")]:
        with folder_with_maze() as (top, maze):
            maze.rename(top / name)
            with garden(top, name) as press:
                (top / name).unlink()
                (top / name).symlink_to("diary")
                if diary:
                    (top / "diary").write_text(diary)
                before = set(os.listdir(top))
                press(b"ov", b"alone")
            assert set(os.listdir(top)) == before | {new_name} and (top / name).is_symlink()
            assert not diary or (top / "diary").read_text() == diary

# A link that was opened is followed.
with folder_with_maze() as (top, maze):
    (top / "best.txt").symlink_to("maze.txt")
    with garden(top, "best.txt") as press:
        press(b"ov", b"Saved to")
    assert maze.read_text() != largest and sorted(os.listdir(top)) == ["best.txt", "maze.txt"]

# A layout from a pipe gets a new name, even if the pipe had a name that's free again.
with folder_with_maze() as (top, maze):
    reader, writer = os.pipe()
    os.write(writer, b"*.o")
    os.close(writer)
    with garden(top, f"/dev/fd/{reader}", [reader]) as press:
        press(b"v", b"Saved to ./garden-1.txt")

    os.mkfifo(top / "pipe")
    threading.Thread(target=(top / "pipe").write_text, args=["*.o"], daemon=True).start()
    with garden(top, "pipe") as press:
        (top / "pipe").unlink()
        press(b"v", b"Saved to ./garden-2.txt")

README_MAZE = """\
########################
#.......#..............#
#..*....#..............#
#.......#..............#
#..o....#..............#
#.......#.......#......#
#...............#......#
#...............#......#
#...............#...o..#
#...............#......#
########################
"""

# A save keeps the file's mode, and leaves no other file behind.
with folder_with_maze() as (top, maze):
    maze.write_text(README_MAZE)
    maze.chmod(0o600)
    with garden(top, "maze.txt") as press:
        press(b"v", b"Saved to")
    assert len(maze.read_bytes()) == 902 and maze.read_text().count("#") == 76
    assert maze.stat().st_mode & 0o777 == 0o600 and os.listdir(top) == ["maze.txt"]

# README.md gives the last two as limits. A link with a garden's name can't lead to another kind.
with folder_with_maze() as (top, maze):
    (top / "garden-1.txt").symlink_to("maze.txt")
    refused = subprocess.run([PROGRAM, "garden-1.txt"], cwd=top, capture_output=True, timeout=20)
    assert refused.returncode == 1
    # Stet's runtime says why on the line before.
    assert refused.stderr.splitlines()[1:] == [b"slime: can't open garden-1.txt: access is denied"]

# A garden with no file doesn't find its folder once that's been removed and made again.
with tempfile.TemporaryDirectory() as top, Terminal(cwd=top) as terminal:
    terminal.press(b" ", b"PAUSED")
    os.rmdir(top)
    os.mkdir(top)
    terminal.press(b"v", b"Couldn't save ./garden-1.txt: no such file or folder")
    assert os.listdir(top) == []
