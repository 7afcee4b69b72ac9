#!/usr/bin/env python3
"""Lists the frames with the built program, $PROGRAM, where they can't all be written."""
import os
import subprocess

ENDLESS = "-n 4294967295"
LOST = (101, b"The program couldn't write its standard output.\n")


def command(arguments):
    return [os.environ["PROGRAM"], "-s", "1", *arguments.split()]


def list_to(output, arguments, **options):
    """Returns the exit code and the message."""
    run = subprocess.run(command(arguments), stdout=output, stderr=subprocess.PIPE, timeout=30, **options)
    return run.returncode, run.stderr


with open("/dev/full", "wb") as full:
    for arguments in ["-n 0", ENDLESS]:
        assert list_to(full, arguments) == LOST

# A closed pipe ends it silently.
reading, writing = os.pipe()
os.close(reading)
assert list_to(writing, ENDLESS) == (141, b"")
