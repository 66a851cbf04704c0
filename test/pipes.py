#!/usr/bin/env python3
"""Checks that w never reads a catalog from a pipe again, which the simulated disk can't show."""
import fcntl
import os
import pty
import select
import struct
import subprocess
import termios
from pathlib import Path

CATALOG = b'{"agency": "Piped", "items": [], "packs": []}'


def check_w(folder, catalog, expected, pass_fds=(), on_start=lambda: None, on_open=lambda: None):
    ours, theirs = pty.openpty()
    fcntl.ioctl(theirs, termios.TIOCSWINSZ, struct.pack("HHHH", 24, 80, 0, 0))
    form = subprocess.Popen(
        [os.environ["PROGRAM"], folder, "--catalog", catalog], pass_fds=pass_fds,
        stdin=theirs, stdout=theirs, env={**os.environ, "TERM": "xterm"}, start_new_session=True,
    )

    def press(keys, awaited):
        os.write(ours, keys)
        shown = b""
        while awaited not in shown:
            assert select.select([ours], [], [], 30)[0], f"{folder} didn't show {awaited}"
            shown += os.read(ours, 65536)

    try:
        on_start()
        press(b"", b"Piped")
        on_open()
        press(b"a\r100\r5\rw", expected)
        press(b"q", b"\x1b[?1049l")  # This puts the shell's screen back.
        assert form.wait(30) == 0
    finally:
        form.kill()


def swap_file_for_pipe():
    os.remove("ours.json")
    os.mkfifo("ours.json")


reading, writing = os.pipe()
os.write(writing, CATALOG)
os.close(writing)
check_w("unnamed", f"/dev/fd/{reading}", b"Written", pass_fds=[reading])

os.mkfifo("pipe")
check_w("named", "pipe", b"Written", on_start=lambda: Path("pipe").write_bytes(CATALOG))

Path("ours.json").write_bytes(CATALOG)
check_w("swapped", "ours.json", b"reopen.", on_open=swap_file_for_pipe)
