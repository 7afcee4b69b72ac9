#!/usr/bin/env python3
"""Stops the built program, $PROGRAM, in a shell's loop."""
import os
import re
import signal
import tempfile

from helpers.shell import BASH, PROMPT, Shell
from helpers.terminal import LEAVE_FULL_SCREEN

signal.alarm(300)
signal.signal(signal.SIGINT, signal.SIG_DFL)  # A job in the background ignores it.

LOOP = "for s in 1 2 3; do $PROGRAM -s $s -n 40 --print $s.png; done"


def stop_first_drawing(line, key):
    """Returns the seeds that were reported, the prints that were saved and the exit code."""
    os.chdir(tempfile.mkdtemp(dir="."))
    shell = Shell(BASH)
    shell.enter(line)
    shell.read_next(b">> 10/40")
    shell.send(key)
    reports = re.findall(re.escape(LEAVE_FULL_SCREEN) + rb"Seed (.)", shell.read_next(PROMPT))
    shell.enter("echo exit $?.")
    exit_code = int(re.search(rb"exit ([0-9]+)\.", shell.read_next(PROMPT))[1])
    shell.wait()
    return [int(seed) for seed in reports], sorted(os.listdir()), exit_code


# A script only stops if it gets SIGINT itself.
for line in [LOOP, f"({LOOP})", f"bash -c '{LOOP}'", f"sh -c '{LOOP}'"]:
    assert stop_first_drawing(line, b"\x03") == ([1], [], 130), line

for line in [LOOP, f"sh -c '{LOOP}'"]:
    assert stop_first_drawing(line, b"q") == ([1, 2, 3], ["2.png", "3.png"], 0), line
