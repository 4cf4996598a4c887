#!/usr/bin/env python3
"""Stops the built program partway through a long tune, and looks at what it leaves behind."""
import os
import pathlib
import signal
import subprocess
import tempfile
import time


def interrupt(folder, sign, *options):
    """Sends the signal once a megabyte has been sung, and expects the program to end by it."""
    command = [os.environ["PROGRAM"], "C:10000", *options]
    heed = lambda: signal.signal(sign, signal.SIG_DFL)  # This script's caller may be ignoring it.
    with subprocess.Popen(command, cwd=folder, preexec_fn=heed) as hydra:
        while sum(file.stat().st_size for file in folder.iterdir()) < 1_000_000:
            assert hydra.poll() is None, "it stopped by itself"
            time.sleep(0.01)
        hydra.send_signal(sign)
    assert hydra.returncode == -sign, f"after {sign.name}, it ended with {hydra.returncode}"


with tempfile.TemporaryDirectory(dir=".") as name:
    interrupt(pathlib.Path(name), signal.SIGINT)
    assert os.listdir(name) == [], f"Ctrl-C left {os.listdir(name)}"

# However it's asked to stop, and wherever it was saving, the folder is just as it was.
for sign in [signal.SIGINT, signal.SIGTERM, signal.SIGHUP]:
    for options in [[], ["-o", "old.wav"], ["-o", "new.wav"]]:
        with tempfile.TemporaryDirectory(dir=".") as name:
            folder = pathlib.Path(name)
            before = {"hydra.wav": b"one fitting", "old.wav": b"another"}
            for file, contents in before.items():
                (folder / file).write_bytes(contents)
            interrupt(folder, sign, *options)
            after = {file.name: file.read_bytes() for file in folder.iterdir()}
            assert after == before, f"{sign.name} with {options} left {sorted(after)}"
