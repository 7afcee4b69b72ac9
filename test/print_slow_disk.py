#!/usr/bin/env python3
"""Signals the built program, $PROGRAM, as it saves a print on a disk whose syncs strace slows."""
import multiprocessing
import os
import signal
import subprocess
import sys
import time
from pathlib import Path

from helpers.prints import OLDER, PRINT, enter_new_folder, listed_print, only_print
from helpers.terminal import LEAVE_FULL_SCREEN, Command

signal.alarm(300)
signal.signal(signal.SIGINT, signal.SIG_DFL)  # A job in the background ignores it.

if subprocess.run("strace -o /dev/null true", shell=True).returncode != 0:
    Path(os.environ["SKIP_FILE"]).write_text("it needs strace")
    sys.exit()

REPORT = [b"Seed 1, 80 by 22: stopped at frame 3.", b"Forward steps so far: 3."]
NOT_SAVED = b"a.png: the print couldn't be saved: it's busy"
UNSURE = b"a.png: the print may not have been saved: the disk didn't finish in time"


def start_on_slow_disk(sync_seconds, arguments):
    delay = f"inject=fsync:delay_enter={round(sync_seconds * 1e6)}"
    strace = f"strace -I never -f --seccomp-bpf -o ../{os.getpid()}.trace -e trace=fsync,kill -e {delay}"
    return Command(f"""exec {strace} sh -c 'exec "$PROGRAM" -s 1 -n 3 {arguments} 2>&1' 2> /dev/null""")


def read_while(run, condition):
    os.set_blocking(run.terminal, False)
    while condition():
        run.read_more()
        time.sleep(0.01)
    os.set_blocking(run.terminal, True)


def check(sync_seconds, number, options, is_replaced):
    """Sends the signal in the save's first sync, or in its second, when the file has been replaced."""
    enter_new_folder()
    PRINT.write_bytes(OLDER)
    run = start_on_slow_disk(sync_seconds, f"{options} --print {PRINT}")
    read_while(run, lambda: PRINT.read_bytes() == OLDER if is_replaced else len(os.listdir()) == 1)
    pid = int(Path(f"/proc/{run.pid}/task/{run.pid}/children").read_text())
    os.kill(pid, number)
    while run.read_more():
        pass

    lines = bytes(run.output).split(LEAVE_FULL_SCREEN)[-1].splitlines()
    said = [line for line in lines if not line.startswith(b"forwards ")]
    report = [] if options == "--list" else REPORT
    case = (sync_seconds, number, options, is_replaced, said)

    # It ends by sending itself the signal. Only under a tracer can the exit that follows get in first.
    assert (run.wait() if options == "--list" else run.finish()) in [-number, 128 + number], case
    assert f"kill({pid}, {number.name}" in Path(f"../{os.getpid()}.trace").read_text(), case
    if only_print() == OLDER:
        assert said == [NOT_SAVED, *report], case
    else:
        assert only_print() == listed_print("-s 1 -n 3 --list"), case
        assert said == [UNSURE, *report] or (said == report and sync_seconds < 3), case


# A drawing takes SIGUSR1 by another route than SIGTERM.
STOPS = [(signal.SIGTERM, ""), (signal.SIGUSR1, ""), (signal.SIGINT, "--list")]
MOMENTS = [(seconds, False) for seconds in [1.4, 2, 2.7, 4, 7]] + [(seconds, True) for seconds in [2.7, 4, 7]]
CASES = [(seconds, *stop, is_replaced) for seconds, is_replaced in MOMENTS for stop in STOPS]

with multiprocessing.get_context("fork").Pool(len(CASES), maxtasksperchild=1) as pool:
    pool.starmap(check, CASES, chunksize=1)
