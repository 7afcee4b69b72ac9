#!/usr/bin/env python3
"""Plays recipes with the built program, $PROGRAM: on a real pseudo-terminal, and at their largest."""
import re
import signal
import subprocess
from pathlib import Path

from helpers.outputs import command, digest, listed
from helpers.terminal import Command, Run

signal.alarm(300)

Path("nonpareil").write_text((Path(__file__).parents[1] / "recipes/nonpareil.txt").read_text())

# The caption names the tool that made each frame. The file isn't needed once a frame is shown.
Path("copy").write_text(Path("nonpareil").read_text())
run = Run("--fast --recipe copy", 120, 40)
run.read_until(b"slots")
Path("copy").unlink()
assert run.finish() == 0 and b"120 by 38: 321 frames each way." in run.output
verbs = [b"raking"] * 240 + [b"combing"] * 80
forwards = [(b">>", b"%d" % n, verb) for n, verb in enumerate([b"still", *verbs])]
backwards = [(b"<<", b"%d" % n, verb) for n, verb in enumerate([b"still", *(b"un" + v for v in verbs)])]
assert re.findall(rb"(>>|<<) +([0-9]+)/320 ([a-z]+)", run.output) == forwards + backwards[::-1]


def check_keys_work(run):
    run.read_until(b"raking")
    run.pause()
    run.send(b"q")
    assert run.finish() == 0 and b"stopped at frame" in run.output


# Keys come from the terminal, whether the recipe was piped, redirected or typed there.
check_keys_work(Command('cat nonpareil | "$PROGRAM" --seed 1 --recipe -', 120, 40))
check_keys_work(Run("--recipe - < nonpareil", 120, 40))
run = Run("--recipe -", 120, 40)
run.send(b"rake steps 320\n\x04")
check_keys_work(run)

# These are the recipes of the largest size that have the most strokes and the most steps.
SMALL = "-s 1 -n 100 --columns 4 --rows 1"
Path("most-strokes").write_text("any\n" * 250_000)
assert digest(listed(f"{SMALL} --recipe most-strokes")[1]) == digest(listed(SMALL)[1])

Path("most-steps").write_text("any steps 10000\n" * 62_500)
run = Run("--fast --recipe most-steps")
run.read_until(b" 10/625000000")
run.send(b"q")
assert run.finish() == 0

# One more byte is refused, and so is a file that never ends or isn't one.
for name, piped, reason in [
    ("-", b"any\n" * 250_000 + b"\n", "the recipe is over 1,000,000 bytes"),
    ("/dev/zero", b"", "the recipe is over 1,000,000 bytes"),
    (".", b"", "it's a folder"),
]:
    refused = subprocess.run(command(f"--recipe {name}"), input=piped, capture_output=True)
    assert (refused.returncode, refused.stdout, refused.stderr.decode()) == (2, b"", f"{name}: {reason}\n")
