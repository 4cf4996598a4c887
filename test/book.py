#!/usr/bin/env python3
"""Reads a book by each of its names, saves to each of them, and looks at what's left."""
import itertools
import os
import pathlib
import subprocess
import tempfile

BOOK = b"X:1\nL:1/4\nK:C\nC D|]\n"


def files_in(folder):
    return {file: file.read_bytes() for file in folder.rglob("*") if file.is_file()}


def sing(folder, *options, stdout=subprocess.PIPE):
    command = [os.environ["PROGRAM"], *options]
    return subprocess.run(command, cwd=folder, stdout=stdout, stderr=subprocess.PIPE)


def expect_refusal(folder, book, *options, **streams):
    before = files_in(folder)
    ran = sing(folder, "--abc", book, *options, **streams)
    assert files_in(folder) == before, f"--abc {book} with {options} changed a file"
    assert ran.returncode == 2 and not ran.stdout and book in ran.stderr.decode(), ran
    assert options[-1:] == ("-",) or ["hydra.wav", *options][-1] in ran.stderr.decode(), ran


for real in ["book.abc", "hydra.wav"]:
    with tempfile.TemporaryDirectory(dir=".") as name:
        folder = pathlib.Path(name).resolve()
        (folder / real).write_bytes(BOOK)
        (folder / "shelf").mkdir()
        (folder / "here").symlink_to(".")
        (folder / "link").symlink_to(real)
        (folder / "shelf/link").symlink_to("../link")
        os.link(folder / real, folder / "twin")
        if real != "hydra.wav":
            (folder / "hydra.wav").symlink_to(real)

        paths = [real, f"./{real}", f"{folder}/{real}", f"shelf/../{real}", f"here/{real}"]
        names = paths + ["link", "shelf/link", "twin"]
        for book, options in itertools.product(names, [[]] + [["-o", out] for out in names]):
            expect_refusal(folder, book, *options)

        # A shell's >> or 1<> makes the book the standard output.
        for book, out, mode in itertools.product(names, ["-", "/dev/stdout"], ["ab", "r+b"]):
            with open(folder / real, mode) as stdout:
                expect_refusal(folder, book, "-o", out, stdout=stdout)

        # Any other file is still replaced, even one with the book's name and bytes.
        other = folder / "shelf" / real
        other.write_bytes(BOOK)
        assert sing(folder, "--abc", real, "-o", other).returncode == 0
        wav = other.read_bytes()
        assert wav.startswith(b"RIFF") and (folder / real).read_bytes() == BOOK
        for out in ["-", "/dev/stdout"]:
            assert sing(folder, "--abc", real, "-o", out).stdout == wav
