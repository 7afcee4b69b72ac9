#!/usr/bin/env python3
"""Suspends the built program, $PROGRAM, as a job of an interactive shell."""
import itertools
import os
import re
import signal
import time
from pathlib import Path

from helpers.measures import ALL, memory_kb
from helpers.prints import listed_print
from helpers.shell import PROMPT, SH, Shell

signal.alarm(300)

CLEAR_SCREEN = b"\x1b[2J"


class Job(Shell):
    """A shell whose job has drawn its first frame."""

    def __init__(self, line):
        super().__init__(SH)
        self.enter(line)
        self.read_next(b"slots")
        self.group = os.tcgetpgrp(self.terminal)

    def check_shell_is_back(self):
        self.check_put_back(self.read_next(PROMPT))

    def frames(self):
        """Returns the direction and number of each frame that was shown, leaving out redraws."""
        return [frame for frame, _ in itertools.groupby(re.findall(rb"(>>|<<) +([0-9]+)/", self.output))]


def by_key(job):
    job.send(b"\x1a")


def by_signal(job):
    os.killpg(job.group, signal.SIGTSTP)


FRAMES = [(b">>", b"%d" % n) for n in range(101)] + [(b"<<", b"%d" % n) for n in range(100, -1, -1)]
REPORT = b"Forward steps: 248 (100 to stir, 148 to unstir), the minimum for 8 slots."

for suspend in [by_key, by_signal]:
    # Wherever it's suspended, no frame is lost and no step is added.
    job = Job("$PROGRAM -s 1 -n 100")
    for caption in [b"", b">>  50/", b">> 100/", b"<< 100/", b"<<  80/"]:
        job.read_until(caption)
        suspend(job)
        job.check_shell_is_back()
        job.enter("fg")
        job.read_next(CLEAR_SCREEN)
    job.check_shell_is_back()
    assert job.frames() == FRAMES and REPORT in job.output
    job.wait()

    # A paused run comes back paused, with all of the same picture.
    job = Job("$PROGRAM -s 1")
    job.send(b" \x0c")
    job.read_next(CLEAR_SCREEN)
    picture = job.read_next(b"[space] play")
    suspend(job)
    job.check_shell_is_back()
    job.enter("fg")
    job.read_next(CLEAR_SCREEN)
    assert job.read_next(b"[space] play") == picture
    job.wait()

    # A signal that comes while it's suspended ends it with a report, in the foreground or not.
    for number, resume in itertools.product([signal.SIGTERM, signal.SIGUSR1], ["fg", "bg; wait %1"]):
        job = Job("$PROGRAM -s 1 --fast -n 4294967295")
        suspend(job)
        job.check_shell_is_back()
        os.killpg(job.group, number)
        job.enter(f"{resume}; echo exit $?")
        said = job.read_next(PROMPT)
        assert b"stopped at frame" in said and b"exit %d" % (128 + number) in said, said[-300:]
        job.wait()

# A print is still owed after a suspension, and isn't saved again after another.
job = Job("$PROGRAM -s 1 -n 20 --fps 10 --print drawn.png")
by_key(job)
job.check_shell_is_back()
assert not Path("drawn.png").exists()
job.enter("fg")
job.read_next(b">> 20/")
by_key(job)
job.check_shell_is_back()
assert Path("drawn.png").read_bytes() == listed_print("-s 1 -n 20")
Path("drawn.png").unlink()
job.enter("fg")
job.read_next(b"the minimum")
assert not Path("drawn.png").exists()
job.wait()

# A script that started it stops at once, so the shell may take the terminal before it's put back.
# One `fg` is still enough.
job = Job("sh -c '$PROGRAM -s 1 -n 100 --rows 1; echo exit $?'")
by_signal(job)
job.read_next(PROMPT)
child = Path(f"/proc/{job.group}/task/{job.group}/children").read_text().strip()
while "State:\tT" not in Path(f"/proc/{child}/status").read_text():
    time.sleep(0.01)
job.enter("fg")
job.check_shell_is_back()
assert job.frames() == FRAMES and REPORT in job.output
job.wait()

# The reel is moved from one spell to the next, and not copied. Each of its grids is 7,000 KB.
job = Job("$PROGRAM -s 1 -n 1000 --fps 1 --columns 300 --rows 300")
job.send(b"....")
job.read_next(b">>    4/")
peak_before = memory_kb(job.group, ALL)
by_signal(job)
job.check_shell_is_back()
job.enter("fg")
job.read_next(b"slots")
assert memory_kb(job.group, ALL) < peak_before + 3000
job.wait()
