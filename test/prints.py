#!/usr/bin/env python3
"""Takes prints with the built program, $PROGRAM, on a real disk and a real pseudo-terminal."""
import os
import signal
import subprocess
from pathlib import Path

from on_terminal import FULL_COLOR, LEAVE_FULL_SCREEN, Run

signal.alarm(600)

OLDER = b"an older print\n"
PRINT = Path("a.png")


def command(arguments):
    return [os.environ["PROGRAM"], "-s", "5", *arguments.split(), "--print", PRINT]


def take_print():
    """Removes the print and returns it, having checked that there's no other file."""
    assert os.listdir() == [PRINT.name], os.listdir()
    contents = PRINT.read_bytes()
    PRINT.unlink()
    return contents


def listed_print(arguments):
    subprocess.run(command(arguments), stdout=subprocess.DEVNULL, check=True)
    return take_print()


os.mkdir("prints")
os.chdir("prints")

# Any terminal, on any number of cores, gives the listing's file.
expected = listed_print("-n 100 --columns 120 --rows 38 --list")
for variables in [FULL_COLOR, {"TERM": "xterm", "STET_CORES": "1"}, {"TERM": "xterm", "NO_COLOR": "1"}]:
    run = Run("-n 100 --print a.png", 120, 40, seed=5, variables=variables)
    assert run.finish() == 0 and take_print() == expected

run = Run("-n 100 --print a.png", 120, 40, seed=5)
run.read_until(b" 20/100")
os.write(run.terminal, b"q")
assert run.finish() == 0 and os.listdir() == []


class Cramped(Run):
    """A run that may only write 512 bytes to a file."""

    def __init__(self):
        line = 'ulimit -f 1; exec "$0" -s 5 -n 2 --fps 1 --print a.png'
        self.start_shell(["-c", line, os.environ["PROGRAM"]], 80, 24, FULL_COLOR)


# However a drawing ends, the reason comes after the full screen, where it can be read.
for number, exit_code in [(None, 1), (signal.SIGTERM, -signal.SIGTERM), (signal.SIGUSR1, -signal.SIGUSR1)]:
    PRINT.write_bytes(OLDER)
    run = Cramped()
    run.read_until(b">> 2/2")
    if number:
        os.kill(run.pid, number)
    assert run.finish() == exit_code and take_print() == OLDER
    on_screen, afterwards = run.output.split(LEAVE_FULL_SCREEN)
    assert b"a.png" not in on_screen
    assert b"a.png: the print couldn't be saved: it's too large" in afterwards.splitlines()
