"""Measures the time and memory of an optimized build, $PROGRAM."""
import re
import select
import subprocess
import time
from math import comb

from helpers.outputs import command, drawn
from helpers.terminal import FRAME_END, FRAME_START, Run

# The pages of code that get loaded vary from run to run, so DATA leaves them out.
ALL = "VmHWM"
DATA = "RssAnon"


def known_minimum(frames):
    repeats = 0
    while comb(8 + repeats, 8) < frames:
        repeats += 1
    return repeats * frames - comb(8 + repeats, 9)


def seconds_to_reverse(columns, rows):
    run = Run("--fast", columns, rows)
    run.read_until(b"<< 1000/1000")
    turned = time.monotonic()
    assert run.finish() == 0
    return time.monotonic() - turned


def memory_kb(pid, kind):
    """Returns one of the kinds of memory that Linux counts for a process, or 0 once it has ended."""
    with open(f"/proc/{pid}/status") as status:
        return sum(int(row.split()[1]) for row in status if row.startswith(kind))


def peak_kb(columns, rows, steps, kind=ALL):
    """Checks a whole listing, and returns the most memory that the run had taken."""
    arguments = f"--seed 1 --columns {columns} --rows {rows} --steps {steps}"
    process = subprocess.Popen(command(arguments), stdout=subprocess.PIPE, text=True)
    lines, peak = [], 0
    for line in process.stdout:
        if len(lines) % 50 == 0:
            peak = max(peak, memory_kb(process.pid, kind))
        lines.append(line)
    assert process.wait() == 0

    frames = [line.split()[1:3] for line in lines[:-2]]
    assert len(frames) == 2 * (steps + 1) and frames == frames[::-1]
    assert lines[-1].startswith(f"Forward steps: {known_minimum(steps + 1):,} ")
    print(f"{steps:,} steps at {columns} by {rows}: {peak:,} KB")
    return peak


def drawn_peak_kb(columns, rows, steps, kind=ALL):
    """Returns the most memory that a run on a terminal took."""
    pid, chunks = drawn(f"--steps {steps}", columns, rows)
    peak = max(memory_kb(pid, kind) for _ in chunks)
    print(f"{steps:,} steps drawn at {columns} by {rows}: {peak:,} KB")
    return peak


def shortest_stay(arguments, columns=80, rows=24):
    """Returns the seconds that the briefest frame of a run stayed, and its caption.

    A frame is timed from the last look that found it unfinished, until the next is seen to begin.
    So a busy machine can only make it seem longer.
    """
    run = Run(arguments, columns, rows)
    unfinished_at, begun_at, looked_at = [], [], time.monotonic()
    while True:
        now = time.monotonic()
        if not select.select([run.terminal], [], [], 0.001)[0]:
            looked_at = now
            continue

        size = len(run.output)
        if not run.read_more():
            break
        new = lambda mark: run.output.count(mark, max(size - len(mark) + 1, 0))
        begun_at += [time.monotonic()] * new(FRAME_START)
        unfinished_at += [looked_at] * new(FRAME_END)

    assert run.finish() == 0
    captions = re.findall(rb"(?:>>|<<) +[0-9]+/[0-9]+", run.output)
    assert len(captions) == len(begun_at)
    return min((end - start, caption) for start, end, caption in zip(unfinished_at, begun_at[1:], captions))
