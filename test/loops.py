#!/usr/bin/env python3
"""Stops the built program, $PROGRAM, in a shell's loop."""
import os
import re
import signal
import tempfile

from helpers.terminal import FULL_COLOR, LEAVE_FULL_SCREEN, Run

signal.alarm(300)
signal.signal(signal.SIGINT, signal.SIG_DFL)  # A job in the background ignores it.

LOOP = "for s in 1 2 3; do $PROGRAM -s $s -n 40 --print $s.png; done"
PROMPT = b"ready> "


class Shell(Run):
    def __init__(self):
        variables = {**FULL_COLOR, **{name: os.environ[name] for name in ["PATH", "PROGRAM"]}}
        line = f"PS1='{PROMPT.decode()}' HISTFILE= exec bash --norc -i"
        self.start_shell(["-c", line], 80, 24, variables)
        self.read_until(PROMPT)

    def enter(self, line):
        self.output.clear()
        self.send(f"{line}\n".encode())


def stop_first_drawing(line, key):
    """Returns the seeds that were reported, the prints that were saved and the exit code."""
    os.chdir(tempfile.mkdtemp(dir="."))
    shell = Shell()
    shell.enter(line)
    shell.read_until(b">> 10/40")
    shell.send(key)
    shell.read_until(PROMPT)
    seeds = [int(seed) for seed in re.findall(re.escape(LEAVE_FULL_SCREEN) + rb"Seed (.)", shell.output)]
    shell.enter("echo exit $?.")
    shell.read_until(PROMPT)
    exit_code = int(re.search(rb"exit ([0-9]+)\.", shell.output)[1])
    shell.wait()
    return seeds, sorted(os.listdir()), exit_code


# A script only stops if it gets SIGINT itself.
for line in [LOOP, f"({LOOP})", f"bash -c '{LOOP}'", f"sh -c '{LOOP}'"]:
    assert stop_first_drawing(line, b"\x03") == ([1], [], 130), line

for line in [LOOP, f"sh -c '{LOOP}'"]:
    assert stop_first_drawing(line, b"q") == ([1, 2, 3], ["2.png", "3.png"], 0), line
