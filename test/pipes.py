#!/usr/bin/env python3
"""Checks that w never reads a catalog from a pipe again, which the simulated disk can't show."""
import os
from pathlib import Path

from terminal import Form

CATALOG = b'{"agency": "Piped", "items": [], "packs": []}'


def check_w(folder, catalog, expected, pass_fds=(), on_start=lambda: None, on_open=lambda: None):
    with Form(folder, catalog, timeout=30, pass_fds=pass_fds) as form:
        on_start()
        form.press(b"", b"Piped")
        on_open()
        form.press(b"a\r100\r5\rw", expected)
        form.quit()


def swap_file_for_pipe():
    os.remove("ours.json")
    os.mkfifo("ours.json")


reading, writing = os.pipe()
os.write(writing, CATALOG)
os.close(writing)
check_w("unnamed", f"/dev/fd/{reading}", b"Written", pass_fds=[reading])

os.mkfifo("pipe")
check_w("named", "pipe", b"Written", on_start=lambda: Path("pipe").write_bytes(CATALOG))

Path("ours.json").write_bytes(CATALOG)
check_w("swapped", "ours.json", b"reopen.", on_open=swap_file_for_pipe)
