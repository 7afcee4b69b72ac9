#!/usr/bin/env python3
"""Checks the time and memory of an optimized build: PROGRAM=tmp/main slow/limits.py"""
import os
import subprocess
import sys
import time
from math import comb

sys.path.insert(0, os.path.join(os.path.dirname(__file__), "..", "test"))
from on_terminal import Run


def known_minimum(frames):
    repeats = 0
    while comb(8 + repeats, 8) < frames:
        repeats += 1
    return repeats * frames - comb(8 + repeats, 9)


def seconds_to_reverse(columns, rows):
    run = Run("--fast", columns, rows)
    run.read_until(b"<< 1000/1000")
    turned = time.monotonic()
    assert run.finish() == 0
    return time.monotonic() - turned


def peak_kb(columns, rows, steps):
    """Checks a whole listing, and returns the most memory that the run had taken."""
    arguments = f"--seed 1 --columns {columns} --rows {rows} --steps {steps}".split()
    process = subprocess.Popen([os.environ["PROGRAM"], *arguments], stdout=subprocess.PIPE, text=True)
    lines, peak = [], 0
    for line in process.stdout:
        if len(lines) % 50 == 0:
            with open(f"/proc/{process.pid}/status") as status:
                peak = max([peak] + [int(row.split()[1]) for row in status if row.startswith("VmHWM")])
        lines.append(line)
    assert process.wait() == 0

    frames = [line.split()[1:3] for line in lines[:-2]]
    assert len(frames) == 2 * (steps + 1) and frames == frames[::-1]
    assert lines[-1].startswith(f"Forward steps: {known_minimum(steps + 1):,} ")
    print(f"{steps:,} steps at {columns} by {rows}: {peak:,} KB")
    return peak


for columns, rows in [(80, 24), (120, 40), (200, 50)]:
    seconds = seconds_to_reverse(columns, rows)
    print(f"1,000 steps at {columns} by {rows}: reversed in {seconds:.2f} s")
    assert seconds < 2

# A run that's fifty times as long takes no more memory, give or take a few pages.
assert peak_kb(80, 22, 100_000) < peak_kb(80, 22, 2_000) + 256

# The largest bath takes eight grids and the starting picture, and not nine grids. A character is 8
# cells of 5 inks, of 2 bytes each.
grid_kb = 1000 * 1000 * 80 / 1024
assert 8 * grid_kb <= peak_kb(1000, 1000, 200) < 8.5 * grid_kb
