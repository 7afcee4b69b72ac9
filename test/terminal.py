#!/usr/bin/env python3
"""Plays the built program on a real pseudo-terminal, and stops it in each way."""
import os
import signal

from on_terminal import FRAME_START, Run

signal.alarm(300)

# No frame is skipped, however fast it goes.
run = Run("--fast")
assert run.finish() == 0
assert run.output.count(FRAME_START) == 2002
assert b"Forward steps: 4,290 " in run.output

# Keys and signals get through even when there are no pauses to read them in.
for keys, expected in [(b"q", 0), (b"\x03", 130), (None, -signal.SIGTERM)]:
    run = Run("--fast --steps 4294967295")
    run.read_until(b" 10/4294967295")
    if keys:
        os.write(run.terminal, keys)
    else:
        os.kill(run.pid, signal.SIGTERM)
    assert run.finish() == expected
    assert b"stopped at frame" in run.output

# It still plays when standard input isn't the terminal.
run = Run("--fast --steps 3 < /dev/null")
assert run.finish() == 0 and b"Forward steps: 3 " in run.output
