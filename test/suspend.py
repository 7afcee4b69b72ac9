#!/usr/bin/env python3
"""Suspends the built program, $PROGRAM, as a job of an interactive shell."""
import os
import signal
import termios

from on_terminal import FRAME_START, FULL_COLOR, LEAVE_FULL_SCREEN, SHOW_CURSOR, Run

signal.alarm(300)

PROMPT = b"ready> "


class Job(Run):
    def __init__(self, command):
        variables = {**FULL_COLOR, "PS1": PROMPT, "PROGRAM": os.environ["PROGRAM"]}
        self.start_shell(["-i"], 80, 24, variables)
        self.seen = 0
        self.read_next(PROMPT)
        self.type(f"{command}\n")
        self.read_next(b"slots")
        self.group = os.tcgetpgrp(self.terminal)

    def type(self, text):
        os.write(self.terminal, text.encode())

    def read_next(self, text):
        """Reads on to the next place that has the text, and returns what led up to it."""
        while (found := self.output.find(text, self.seen)) < 0:
            assert self.read_more()
        start, self.seen = self.seen, found + len(text)
        return self.output[start:found]

    def check_shell_is_back(self):
        after_frames = self.read_next(PROMPT).split(FRAME_START)[-1]
        assert LEAVE_FULL_SCREEN in after_frames and SHOW_CURSOR in after_frames
        modes = termios.tcgetattr(self.terminal)[3]
        assert modes & termios.ECHO and modes & termios.ICANON


job = Job("$PROGRAM -s 1 -n 100")
os.kill(job.group, signal.SIGTSTP)
job.check_shell_is_back()
job.type("fg\n")
job.check_shell_is_back()
assert b"Forward steps: 248 (100 to stir, 148 to unstir), the minimum for 8 slots." in job.output
job.wait()
