#!/usr/bin/env python3
"""Plays the built program on a real pseudo-terminal, and stops it in each way."""
import re
import signal
import termios
import time

from helpers.terminal import FRAME_START, Run

signal.alarm(300)


class RunOnSlowTerminal(Run):
    """Its terminal takes at most 4 KB every 20 ms."""

    def read_chunk(self, most=4096):
        time.sleep(0.02)
        return super().read_chunk(most)


# No frame is skipped, however fast it goes.
run = Run("--fast")
assert run.finish() == 0
assert run.output.count(FRAME_START) == 2002
assert b"Forward steps: 4,290 " in run.output

# Keys and signals get through even when there are no pauses to read them in.
for stop, expected in [(b"q", 0), (b"\x03", -signal.SIGINT), (signal.SIGTERM, -signal.SIGTERM)]:
    run = Run("--fast --steps 4294967295")
    run.read_until(b" 10/4294967295")
    run.send(stop)
    assert run.finish() == expected
    assert b"stopped at frame" in run.output

# Ctrl-C ends it by SIGINT at any stage, even when its last frames are waiting for the terminal.
for arguments, caption, is_paused in [
    ("-n 2 --fps 1", b">> 0/2", False),
    ("-n 2 --fps 1", b">> 0/2", True),
    ("-n 0 --fps 1", b"<< 0/0", False),
    ("-n 0 --fast", b"\x1b[2J", False),
]:
    run = Run(arguments, 300, 200)
    run.read_until(caption)
    if is_paused:
        run.pause()
    run.send(b"\x03")
    assert run.finish() == -signal.SIGINT and b"Forward steps" in run.output, (arguments, is_paused)

# Frames wait their turn on the way to the terminal, but the report is of the last that got there.
run = Run("--fast --steps 4294967295")
run.read_until(b" 500/4294967295")
run.send(b"q")
assert run.finish() == 0
stopped_at = int(re.search(rb"stopped at frame ([0-9,]+)", run.output)[1].replace(b",", b""))
assert run.output.count(FRAME_START) == stopped_at + 1

# On a slow terminal, a key doesn't wait behind many frames. A frame takes about five reads, and the
# key is typed after each in turn. The terminal stays slow to the end, since a fast one could take
# twenty frames before the next look for a key.
for reads_before_key in range(5):
    run = RunOnSlowTerminal("--fast --steps 4294967295", 200, 50)
    while run.output.count(FRAME_START) < 5:
        assert run.read_more()
    for _ in range(reads_before_key):
        run.read_more()
    run.send(b"q")
    assert run.finish() == 0
    assert run.output.count(FRAME_START) < 16, (reads_before_key, run.output.count(FRAME_START))

# A signal gives the keyboard back even if the terminal has stopped reading.
run = Run("--fast --steps 4294967295", 200, 50)
run.read_until(b" 300/4294967295")
time.sleep(0.5)
run.send(signal.SIGTERM)
while not run.has_mode(termios.ECHO):
    time.sleep(0.1)
assert run.finish() == -signal.SIGTERM

# It still plays when standard input isn't the terminal.
run = Run("--fast --steps 3 < /dev/null")
assert run.finish() == 0 and b"Forward steps: 3 " in run.output
