"""Runs the built program, PROGRAM, on a terminal of its own, for the scripts here and in slow/."""
import contextlib
import fcntl
import os
import pty
import select
import signal
import struct
import subprocess
import termios
import time

PROGRAM = os.path.abspath(os.environ["PROGRAM"])


class Terminal:
    """Starts the program, and kills it at the end of a `with`. The options are Popen's."""

    def __init__(self, *arguments, columns=80, rows=24, env={"TERM": "xterm"}, **options):
        self.keyboard, device = pty.openpty()
        self._set_size(columns, rows)
        self.program = subprocess.Popen(
            [PROGRAM, *arguments], stdin=device, stdout=device, env=env, **options
        )
        os.close(device)

    def __enter__(self):
        return self

    def __exit__(self, *_):
        self.program.kill()
        self.program.wait()
        os.close(self.keyboard)

    def _set_size(self, columns, rows):
        fcntl.ioctl(self.keyboard, termios.TIOCSWINSZ, struct.pack("4H", rows, columns, 0, 0))

    def resize(self, columns, rows):
        self._set_size(columns, rows)
        self.program.send_signal(signal.SIGWINCH)

    def watch(self, seconds, text=None):
        """Reads the screen for this long, or fails unless the text is drawn in that time."""
        deadline = time.monotonic() + seconds
        recent = b""
        while time.monotonic() < deadline:
            if select.select([self.keyboard], [], [], 0.005)[0]:
                recent = recent[-300:] + os.read(self.keyboard, 1 << 16)
                if text and text in recent:
                    return
        assert not text, f"it didn't show {text} within {seconds} s, but {recent[-300:]}"

    def press(self, keys, text=None, seconds=20):
        """Presses the keys, and waits for the text if there is one."""
        os.write(self.keyboard, keys)
        if text:
            self.watch(seconds, text)

    def exit_code(self):
        # On Linux, an error is how a read says that the program has closed the terminal.
        with contextlib.suppress(OSError):
            self.watch(10)
        return self.program.wait(10)
