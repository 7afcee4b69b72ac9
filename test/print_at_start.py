#!/usr/bin/env python3
"""Stops the built program, $PROGRAM, while it's starting a short run that has a print."""
import signal
import time
from pathlib import Path

from helpers.prints import OLDER, draw_over_older, enter_new_folder, only_print

signal.alarm(300)
signal.signal(signal.SIGINT, signal.SIG_DFL)  # A job in the background ignores it.
enter_new_folder()


def catches_signals(run):
    """It blocks the signals that it reads from a queue."""
    blocked = Path(f"/proc/{run.pid}/status").read_text().split("SigBlk:")[1].split()[0]
    return int(blocked, 16) >> (signal.SIGUSR1 - 1) & 1


# The largest bath takes a while to start, and the terminal is only taken after that.
for steps in ["-n 0", "-f -n 2"]:
    arguments = f"{steps} --columns 1000 --rows 1000"
    for stop, exit_code in [(b"q", 0), (b"\x03", -signal.SIGINT), (signal.SIGTERM, -signal.SIGTERM)]:
        run = draw_over_older(arguments)
        while not catches_signals(run):
            time.sleep(0.001)
        time.sleep(0.05)
        run.send(stop)
        assert run.finish() == exit_code and only_print() == OLDER, (steps, stop)
        assert b"stopped at frame 0." in run.output or b"stopped at frame 1." in run.output

    assert draw_over_older(arguments).finish() == 0 and len(only_print()) == 6_012_063
