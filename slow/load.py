#!/usr/bin/env python3
"""Times 5,000 steps on a 200 by 50 terminal, and in a pipe: PROGRAM=tmp/main slow/load.py"""
import os
import sys
import time

sys.path.insert(0, os.path.join(os.path.dirname(__file__), "..", "test"))
from helpers.measures import ALL, memory_kb
from helpers.outputs import digest, drawn, listed

# These are digests of all that the first, untuned version wrote.
EXPECTED = {
    ("drawn", 1): "af229c57d28dd98e",
    ("drawn", 2): "7f6faebca87fcd3e",
    ("drawn", 3): "a849a93976c16c6e",
    ("listed", 1): "faf759f4dc60dd78",
    ("listed", 2): "8631f7648c9c83bf",
    ("listed", 3): "41d6b552c4b27996",
}


def start(kind, seed):
    if kind == "drawn":
        return drawn("-n 5000", 200, 50, seed=seed)
    return listed(f"-s {seed} -n 5000 --columns 200 --rows 48")


def seconds(kind, seed):
    started = time.monotonic()
    for _ in start(kind, seed)[1]:
        pass
    return time.monotonic() - started


def watching_memory(pid, chunks, peaks):
    for number, chunk in enumerate(chunks):
        if number % 4 == 0:
            peaks.append(memory_kb(pid, ALL))
        yield chunk


for (kind, seed), expected in EXPECTED.items():
    # Checking slows the reader down, so it has a run of its own.
    peaks = []
    assert digest(watching_memory(*start(kind, seed), peaks)) == expected
    times = sorted(seconds(kind, seed) for _ in range(3))
    print(f"{kind}, seed {seed}: {times[1]:.2f} s ({times[0]:.2f} to {times[2]:.2f}), {max(peaks):,} KB")
