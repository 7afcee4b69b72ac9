#!/usr/bin/env python3
"""Checks the time and memory of an optimized build: PROGRAM=tmp/main slow/limits.py"""
import os
import sys

sys.path.insert(0, os.path.join(os.path.dirname(__file__), "..", "test"))
from helpers.measures import peak_kb, seconds_to_reverse

for columns, rows in [(80, 24), (120, 40), (200, 50)]:
    seconds = seconds_to_reverse(columns, rows)
    print(f"1,000 steps at {columns} by {rows}: reversed in {seconds:.2f} s")
    assert seconds < 2

# A run that's fifty times as long takes no more memory, give or take a few pages.
assert peak_kb(80, 22, 100_000) < peak_kb(80, 22, 2_000) + 256

# The largest bath takes eight grids and the starting picture, and not nine grids. A character is 8
# cells of 5 inks, of 2 bytes each.
grid_kb = 1000 * 1000 * 80 / 1024
assert 8 * grid_kb <= peak_kb(1000, 1000, 200) < 8.5 * grid_kb
