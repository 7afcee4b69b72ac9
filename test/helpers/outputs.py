"""Runs the built program, $PROGRAM, and passes on all that it writes."""
import hashlib
import os
import subprocess

from helpers.terminal import Run


def command(arguments):
    return [os.environ["PROGRAM"], *arguments.split()]


def listed(arguments):
    """Returns the process's id, and what it writes to a pipe."""
    process = subprocess.Popen(command(arguments), stdout=subprocess.PIPE)

    def chunks():
        yield from iter(lambda: os.read(process.stdout.fileno(), 1 << 16), b"")
        assert process.wait() == 0

    return process.pid, chunks()


def drawn(arguments, columns, rows, **options):
    """Returns the process's id, and what it writes to a terminal when it doesn't pause."""
    run = Run(f"--fast {arguments}", columns, rows, **options)

    def chunks():
        yield from iter(run.read_chunk, b"")
        assert run.wait() == 0

    return run.pid, chunks()


def digest(chunks):
    hashed = hashlib.sha256()
    for chunk in chunks:
        hashed.update(chunk)
    return hashed.hexdigest()[:16]
