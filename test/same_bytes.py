#!/usr/bin/env python3
"""Checks that a seed and a size still give every byte that the first, untuned version wrote."""
import os
import signal

from helpers.outputs import digest, drawn, listed
from helpers.terminal import FULL_COLOR

signal.alarm(300)

LISTINGS = [
    (1, 1, 1, 250, "8d7fe6065ade9144"),
    (2, 31, 2, 250, "fdc3dff682598b74"),
    (3, 33, 21, 250, "82375f6401699af0"),
    (4, 80, 22, 250, "b926da2d896e8ba5"),
    (5, 1, 300, 45, "2fc10a24696ceae1"),
    (6, 1000, 1, 45, "333c6a3de3cd47c7"),
    (7, 200, 48, 20, "2827cf2ca88d99df"),
    (1, 80, 22, 0, "9332809489473656"),
    (1, 80, 22, 2, "4dce7104ae05af53"),
    (1, 80, 22, 20, "0e88647b188ba3bc"),
    (7, 5, 3, 9, "71fa4db8c9176818"),
]

DRAWINGS = [
    (1, 200, 50, "-n 20", FULL_COLOR, "06673972aec3d9fc"),
    (2, 81, 25, "-n 100", FULL_COLOR, "b4fc8538b0bbe679"),
    (3, 70, 20, "-n 30 --columns 90 --rows 31", {"TERM": "xterm-256color"}, "91f2ef87799a87d4"),
    (4, 1, 1, "-n 30", FULL_COLOR, "248374f0b7686084"),
    (5, 80, 24, "-n 30", {"TERM": "xterm"}, "1aeb04836b5355ac"),
    (6, 80, 24, "-n 30", {"TERM": "xterm", "NO_COLOR": "1"}, "97b048f6ff765889"),
]

for cores in ["1", "3", "4"]:
    os.environ["STET_CORES"] = cores
    for seed, columns, rows, steps, expected in LISTINGS:
        _, output = listed(f"-s {seed} --columns {columns} --rows {rows} -n {steps}")
        assert digest(output) == expected, f"listing {seed} on {cores} cores"

    for seed, columns, rows, arguments, variables, expected in DRAWINGS:
        _, output = drawn(arguments, columns, rows, seed=seed, variables={**variables, "STET_CORES": cores})
        assert digest(output) == expected, f"drawing {seed} on {cores} cores"
