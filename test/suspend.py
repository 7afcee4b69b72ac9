#!/usr/bin/env python3
"""Suspends the built program, $PROGRAM, as a job of an interactive shell."""
import itertools
import os
import re
import signal
import subprocess
import termios
import time
from pathlib import Path

from helpers.measures import ALL, memory_kb
from helpers.terminal import FRAME_START, FULL_COLOR, LEAVE_FULL_SCREEN, SHOW_CURSOR, Run

signal.alarm(300)

CLEAR_SCREEN = b"\x1b[2J"
PROMPT = b"ready> "


class Job(Run):
    def __init__(self, command):
        variables = {**FULL_COLOR, "PS1": PROMPT, "PROGRAM": os.environ["PROGRAM"]}
        self.start_shell(["-i"], 80, 24, variables)
        self.seen = 0
        self.read_next(PROMPT)
        self.type(f"{command}\n")
        self.read_next(b"slots")
        self.group = os.tcgetpgrp(self.terminal)

    def type(self, text):
        os.write(self.terminal, text.encode())

    def read_next(self, text):
        """Reads on to the next place that has the text, and returns what led up to it."""
        while (found := self.output.find(text, self.seen)) < 0:
            assert self.read_more()
        start, self.seen = self.seen, found + len(text)
        return self.output[start:found]

    def check_shell_is_back(self):
        after_frames = self.read_next(PROMPT).split(FRAME_START)[-1]
        assert LEAVE_FULL_SCREEN in after_frames and SHOW_CURSOR in after_frames
        modes = termios.tcgetattr(self.terminal)[3]
        assert modes & termios.ECHO and modes & termios.ICANON

    def frames(self):
        """Returns the direction and number of each frame that was shown, leaving out redraws."""
        return [frame for frame, _ in itertools.groupby(re.findall(rb"(>>|<<) +([0-9]+)/", self.output))]


def by_key(job):
    job.type("\x1a")


def by_signal(job):
    os.killpg(job.group, signal.SIGTSTP)


FRAMES = [(b">>", b"%d" % n) for n in range(101)] + [(b"<<", b"%d" % n) for n in range(100, -1, -1)]
REPORT = b"Forward steps: 248 (100 to stir, 148 to unstir), the minimum for 8 slots."

for suspend in [by_key, by_signal]:
    # Wherever it's suspended, no frame is lost and no step is added.
    job = Job("$PROGRAM -s 1 -n 100")
    for caption in [b"", b">>  50/", b">> 100/", b"<< 100/", b"<<  80/"]:
        job.read_until(caption)
        suspend(job)
        job.check_shell_is_back()
        job.type("fg\n")
        job.read_next(CLEAR_SCREEN)
    job.check_shell_is_back()
    assert job.frames() == FRAMES and REPORT in job.output
    job.wait()

    # A paused run comes back paused, with all of the same picture.
    job = Job("$PROGRAM -s 1")
    job.type(" \x0c")
    job.read_next(CLEAR_SCREEN)
    picture = job.read_next(b"[space] play")
    suspend(job)
    job.check_shell_is_back()
    job.type("fg\n")
    job.read_next(CLEAR_SCREEN)
    assert job.read_next(b"[space] play") == picture
    job.wait()

    # A signal that comes while it's suspended ends it with a report, in the foreground or not.
    for number, resume in itertools.product([signal.SIGTERM, signal.SIGUSR1], ["fg", "bg; wait %1"]):
        job = Job("$PROGRAM -s 1 --fast -n 4294967295")
        suspend(job)
        job.check_shell_is_back()
        os.killpg(job.group, number)
        job.type(f"{resume}; echo exit $?\n")
        said = job.read_next(PROMPT)
        assert b"stopped at frame" in said and b"exit %d" % (128 + number) in said, said[-300:]
        job.wait()

# A print is still owed after a suspension, and isn't saved again after another.
subprocess.run([os.environ["PROGRAM"], *"-s 1 -n 20 --print listed.png".split()], capture_output=True, check=True)
job = Job("$PROGRAM -s 1 -n 20 --fps 10 --print drawn.png")
by_key(job)
job.check_shell_is_back()
assert not Path("drawn.png").exists()
job.type("fg\n")
job.read_next(b">> 20/")
by_key(job)
job.check_shell_is_back()
assert Path("drawn.png").read_bytes() == Path("listed.png").read_bytes()
Path("drawn.png").unlink()
job.type("fg\n")
job.read_next(b"the minimum")
assert not Path("drawn.png").exists()
job.wait()

# A script that started it stops at once, so the shell may take the terminal before it's put back.
# One `fg` is still enough.
job = Job("sh -c '$PROGRAM -s 1 -n 100 --rows 1; echo exit $?'")
by_signal(job)
job.read_next(PROMPT)
child = Path(f"/proc/{job.group}/task/{job.group}/children").read_text().strip()
while "State:\tT" not in Path(f"/proc/{child}/status").read_text():
    time.sleep(0.01)
job.type("fg\n")
job.check_shell_is_back()
assert job.frames() == FRAMES and REPORT in job.output
job.wait()

# The reel is moved from one spell to the next, and not copied. Each of its grids is 7,000 KB.
job = Job("$PROGRAM -s 1 -n 1000 --fps 1 --columns 300 --rows 300")
job.type("....")
job.read_next(b">>    4/")
peak_before = memory_kb(job.group, ALL)
by_signal(job)
job.check_shell_is_back()
job.type("fg\n")
job.read_next(b"slots")
assert memory_kb(job.group, ALL) < peak_before + 3000
job.wait()
