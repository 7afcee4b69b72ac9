#!/usr/bin/env python3
"""Lists the frames with the built program, $PROGRAM, where they can't all be written."""
import os
import resource
import signal
import subprocess
import tempfile
import time

from helpers.outputs import command

ENDLESS = "-s 1 -n 4294967295"
LOST = (101, b"The program couldn't write its standard output.\n")


def list_to(output, arguments, **options):
    """Returns the exit code and the message."""
    run = subprocess.run(command(arguments), stdout=output, stderr=subprocess.PIPE, timeout=30, **options)
    return run.returncode, run.stderr


with open("/dev/full", "wb") as full:
    for arguments in ["-s 1 -n 0", ENDLESS]:
        assert list_to(full, arguments) == LOST

# Wherever the room runs out, even in the report's last byte, it keeps what fitted and says so.
SHORT = "-s 1 -n 1000 --columns 4 --rows 1"
whole = subprocess.check_output(command(SHORT))
for room in [*range(0, len(whole), 9973), len(whole) - 1, len(whole)]:
    with tempfile.TemporaryFile() as file:
        outcome = list_to(file, SHORT, preexec_fn=lambda: resource.setrlimit(resource.RLIMIT_FSIZE, (room, room)))
        assert outcome == ((0, b"") if room == len(whole) else LOST), (room, outcome)
        file.seek(0)
        assert file.read() == whole[:room]

# A slow reader isn't a failure, even on a pipe that refuses a write rather than wait.
reading, writing = os.pipe()
os.set_blocking(writing, False)
process = subprocess.Popen(command(SHORT), stdout=writing)
os.close(writing)
time.sleep(3)
assert os.fdopen(reading, "rb").read() == whole and process.wait() == 0

# A closed pipe ends it silently, by the signal that a shell shows as 141.
reading, writing = os.pipe()
os.close(reading)
assert list_to(writing, ENDLESS) == (-signal.SIGPIPE, b"")
