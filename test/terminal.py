"""Runs the built program, PROGRAM, on a terminal of 80 by 24, for the scripts in this folder."""
import fcntl
import os
import pty
import select
import struct
import subprocess
import termios


class Form:
    """Use this in a `with`, which kills the program at its end. Each wait has `timeout` seconds."""

    def __init__(self, folder, catalog, timeout, pass_fds=()):
        self.folder, self.timeout = folder, timeout
        self.ours, self.theirs = pty.openpty()
        fcntl.ioctl(self.theirs, termios.TIOCSWINSZ, struct.pack("HHHH", 24, 80, 0, 0))
        self.process = subprocess.Popen(
            [os.environ["PROGRAM"], folder, "--catalog", catalog], pass_fds=pass_fds,
            stdin=self.theirs, stdout=self.theirs, env={**os.environ, "TERM": "xterm"},
            start_new_session=True,
        )

    def __enter__(self):
        return self

    def __exit__(self, *_):
        self.process.kill()

    def press(self, keys, expected):
        os.write(self.ours, keys)
        shown = b""
        while expected not in shown:
            ready, _, _ = select.select([self.ours], [], [], self.timeout)
            assert ready, f"{self.folder} didn't show {expected}"
            shown += os.read(self.ours, 65536)

    def quit(self):
        self.press(b"q", b"\x1b[?1049l")  # This puts the shell's screen back.
        assert self.process.wait(self.timeout) == 0
        local_modes = termios.tcgetattr(self.theirs)[3]
        assert local_modes & termios.ECHO, "the terminal's mode wasn't put back"
