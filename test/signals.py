#!/usr/bin/env python3
"""Sends signals to the built program, $PROGRAM, as it plays on a real pseudo-terminal."""
import os
import signal

from on_terminal import Run

signal.alarm(300)

run = Run("")
run.read_until(b"[q] quit")
os.kill(run.pid, signal.SIGUSR1)
assert run.finish() == -signal.SIGUSR1 and b"stopped at frame" in run.output
