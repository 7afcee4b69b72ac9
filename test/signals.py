#!/usr/bin/env python3
"""Sends signals to the built program, $PROGRAM, as it plays on a real pseudo-terminal."""
import os
import re
import resource
import signal
import termios
import time

from helpers.terminal import LEAVE_FULL_SCREEN, Run

signal.alarm(300)
resource.setrlimit(resource.RLIMIT_CORE, (0, 0))


def named(names):
    return {getattr(signal, f"SIG{name}") for name in names.split()}


# These are the limits that README.md gives. 16 is SIGSTKFLT.
UNCATCHABLE = named("KILL STOP TTIN TTOU ABRT BUS FPE ILL SEGV SYS TRAP") | {16}
HARMLESS = named("CHLD CONT URG WINCH PIPE XFSZ")
FATAL = signal.valid_signals() - UNCATCHABLE - HARMLESS - {signal.SIGTSTP}

SHORT_REPORT = rb"Seed 1, 80 by 22: stopped at frame [0-9,]+\.\r\nForward steps so far: [0-9,]+\.\r\n"


def start(arguments, number, handling=signal.SIG_DFL):
    """Starts a run that inherits this handling of the signal, and waits for its first frame."""
    own_handling = signal.signal(number, handling)
    run = Run(arguments)
    signal.signal(number, own_handling)
    run.read_until(b"slots")
    return run


def check_ends(run, number, report):
    run.send(number)
    assert run.finish() == -number, number
    assert re.fullmatch(report, run.output.split(LEAVE_FULL_SCREEN)[-1]), number


def check_plays_on(run, number):
    run.send(number)
    run.pause()
    run.send(b"q")
    assert run.finish() == 0 and run.output.count(LEAVE_FULL_SCREEN) == 1, number


for number in sorted(FATAL):
    for arguments, is_paused in [("", False), ("", True), ("--fast -n 4294967295", False)]:
        run = start(arguments, number)
        if is_paused:
            run.pause()
        check_ends(run, number, SHORT_REPORT)

    run = start("-n 2 --fps 1", number)
    run.pause()
    for caption in [b">> 1/2", b">> 2/2", b"<< 2/2", b"<< 1/2", b"<< 0/2"]:
        if caption not in run.output:
            run.send(b".")
            run.read_until(caption)
    check_ends(run, number, rb"Seed 1, 80 by 22: 3 frames each way\.\r\n.*the minimum for 8 slots\.\r\n")

for number in HARMLESS:
    check_plays_on(start("", number), number)

# A signal stays ignored if it was when the program started, as after `trap '' USR1`.
for number in FATAL | {signal.SIGTSTP}:
    check_plays_on(start("", number, signal.SIG_IGN), number)

# If the terminal has stopped reading, the signal still ends it, and gives the keyboard back.
run = Run("--fast -n 4294967295", 200, 50)
run.read_until(b" 30/4294967295")
time.sleep(1)
run.send(signal.SIGUSR1)
assert os.waitstatus_to_exitcode(os.waitpid(run.pid, 0)[1]) == -signal.SIGUSR1
assert run.has_mode(termios.ECHO)
