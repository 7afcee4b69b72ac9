#!/usr/bin/env python3
"""Times the frames of an optimized build on large baths: PROGRAM=tmp/main slow/pace.py"""
import os
import sys

sys.path.insert(0, os.path.join(os.path.dirname(__file__), "..", "test"))
from helpers.measures import shortest_stay

for arguments, columns, rows, frame_time in [
    ("-n 100 --fps 10 --columns 1000 --rows 1000", 80, 24, 0.1),
    ("-n 1000", 200, 50, 0.025),
]:
    seconds, caption = shortest_stay(arguments, columns, rows)
    print(f"{arguments} at {columns} by {rows}: {caption.decode()} stayed {seconds * 1000:.1f} ms")
    assert seconds >= frame_time
