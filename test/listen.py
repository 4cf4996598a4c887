#!/usr/bin/env python3
"""Opens the built program's WAVs with Python's own reader, and listens for the tune."""
import array
import cmath
import os
import subprocess
import wave

NAMES = "C C# D Eb E F F# G Ab A Bb B".split()
PRELUDE_SECONDS = 2.4


def record(keys, *options):
    """Has the MIDI keys sung, half a second each, and returns the left channel."""
    tune = [f"{NAMES[key % 12]}{key // 12 - 1}" for key in keys]
    subprocess.run([os.environ["PROGRAM"], *tune, "--tempo", "120", *options], check=True)
    with wave.open("hydra.wav") as sound:
        assert sound.getparams()[:3] == (2, 2, 48000)
        assert os.path.getsize("hydra.wav") == 44 + 4 * sound.getnframes()
        samples = array.array("h", sound.readframes(sound.getnframes()))
    assert 8000 < max(map(abs, samples)) < 32500, "it's too quiet, or it clips"
    assert not any(samples[-4800:]), "it doesn't end in silence"
    return samples[::2]


def strength(samples, key):
    turn = -2j * cmath.pi * 440 * 2 ** ((key - 69) / 12) / 48000
    return abs(sum(sample * cmath.exp(turn * at) for at, sample in enumerate(samples)))


twinkle = [60, 60, 67, 67, 69, 69, 67, 65, 65, 64, 64, 62, 62, 60]
for seed, knit in enumerate(["lace", "jersey", "cable", "rib"]):
    left = record(twinkle, "--knit", knit, "--seed", str(seed))
    heard = []
    for place in range(len(twinkle)):
        start = round((PRELUDE_SECONDS + place / 2 + 0.15) * 48000)
        note = left[start : start + 9600]
        heard.append(max(range(57, 72), key=lambda key: strength(note, key)))
    assert heard == twinkle, f"in {knit}, heard {heard}"

# The most heads that there can be.
record(range(21, 109), "--knit", "rib")
