#!/usr/bin/env python3
"""Checks the bytes, the time and the memory of optimized builds, with AVX-512 and without it.

Without --thorough, the other scripts get a development build, which has no vector code and is far
slower.
"""
import os
import subprocess

from helpers.measures import DATA, drawn_peak_kb, peak_kb, seconds_to_reverse

TESTS = os.path.dirname(os.path.abspath(__file__))

for name, options in [("without-avx512", ["--no-avx512"]), ("usual", [])]:
    os.environ["PROGRAM"] = os.path.abspath(name)
    build = ["stet", "build", *options, "-o", os.environ["PROGRAM"]]
    subprocess.run(build, cwd=os.path.dirname(TESTS), check=True)
    subprocess.run([os.path.join(TESTS, "same_bytes.py")], check=True)

    # It takes 0.2 s on a quiet machine. Other work can hold up any one run, so it has ten tries.
    assert any(seconds_to_reverse(80, 24) < 2 for _ in range(10)), f"the {name} build is too slow"

# Only an optimized build gets far ahead of the terminal.
subprocess.run([os.path.join(TESTS, "print_held_up.py")], check=True)

# A run that's ten times as long takes no more memory, give or take a few pages. The baths have two
# bands. A drawing varies by up to 200 KB, with how far the terminal happens to fall behind.
assert 0 < peak_kb(40, 20, 20_000, DATA) < peak_kb(40, 20, 2_000, DATA) + 96
assert 0 < drawn_peak_kb(40, 22, 20_000, DATA) < drawn_peak_kb(40, 22, 2_000, DATA) + 512
