#!/usr/bin/env python3
"""Takes prints with the built program, $PROGRAM, on a real disk and a real pseudo-terminal."""
import os
import re
import signal
import struct
import subprocess
import zlib
from pathlib import Path

from helpers.prints import OLDER, PRINT, enter_new_folder, listed_print, only_print, printing
from helpers.terminal import FRAME_START, FULL_COLOR, LEAVE_FULL_SCREEN, Command, Run

signal.alarm(600)
enter_new_folder()


def take_print():
    """Removes the only print, so that the next run can't pass on this one's, and returns it."""
    contents = only_print()
    PRINT.unlink()
    return contents


def pixels_of(png):
    """Returns each pixel's red, green and blue by its x and y, having checked the file's form."""
    assert png[:8] == b"\x89PNG\r\n\x1a\n"
    chunks, at = {}, 8
    while at < len(png):
        end = at + 8 + int.from_bytes(png[at:at + 4], "big")
        assert zlib.crc32(png[at + 4:end]).to_bytes(4, "big") == png[end:end + 4]
        chunks[png[at + 4:at + 8]] = png[at + 8:end]
        at = end + 4

    width, height, *pixel_format = struct.unpack(">IIBBBBB", chunks[b"IHDR"])
    assert list(chunks) == [b"IHDR", b"IDAT", b"IEND"] and pixel_format == [8, 2, 0, 0, 0]
    lines, line_size = zlib.decompress(chunks[b"IDAT"]), 1 + 3 * width
    assert lines[::line_size] == bytes(height) and len(lines) == height * line_size
    colors = struct.iter_unpack("BBB", b"".join(lines[y * line_size + 1:(y + 1) * line_size] for y in range(height)))
    return {(at % width, at // width): color for at, color in enumerate(colors)}


def pixels_shown(output, number):
    """Returns the same for the bath on a full-color terminal, once it has drawn frame `number`."""
    pixels, pens = {}, {}
    for frame in output.split(FRAME_START)[1:number + 2]:
        picture = re.split(r"\x1b\[[0-9]+H", frame.decode())[0]
        for details, action, mark in re.findall(r"\x1b\[([0-9;?]*)([A-Za-z])|(.)", picture):
            if action == "H":
                row, column = (int(place) - 1 for place in details.split(";"))
            elif action == "C":
                column += int(details)
            elif action == "m":
                for pen, *color in re.findall(r"([34]8);2;([0-9]+);([0-9]+);([0-9]+)", details):
                    pens[pen] = tuple(map(int, color))
            elif mark:
                pixels[column, 2 * row] = pens["48"]
                pixels[column, 2 * row + 1] = pens[{" ": "48", "▄": "38"}[mark]]
                column += 1
    return pixels


# Any terminal, on any number of cores, gives the listing's file.
expected = listed_print("-s 5 -n 100 --columns 120 --rows 38 --list")
for variables in [FULL_COLOR, {"TERM": "xterm", "STET_CORES": "1"}, {"TERM": "xterm", "NO_COLOR": "1"}]:
    pace = "" if variables is FULL_COLOR else "--fast"
    run = Run(f"-n 100 --print a.png {pace}", 120, 40, seed=5, variables=variables)
    assert run.finish() == 0 and take_print() == expected
    if variables is FULL_COLOR:
        assert pixels_of(expected) == pixels_shown(run.output, 100)

run = Run("-n 100 --print a.png", 120, 40, seed=5)
run.read_until(b" 20/100")
run.send(b"q")
assert run.finish() == 0 and os.listdir() == []

# This run may only write 512 bytes to a file.
CRAMPED = 'ulimit -f 1; exec "$PROGRAM" -s 5 -n 2 --fps 1 --print a.png'

# However a drawing ends, the reason comes after the full screen, where it can be read.
for number, exit_code in [(None, 1), (signal.SIGTERM, -signal.SIGTERM), (signal.SIGUSR1, -signal.SIGUSR1)]:
    PRINT.write_bytes(OLDER)
    run = Command(CRAMPED)
    run.read_until(b">> 2/2")
    if number:
        run.send(number)
    assert run.finish() == exit_code and take_print() == OLDER
    on_screen, afterwards = run.output.split(LEAVE_FULL_SCREEN)
    assert b"a.png" not in on_screen
    assert b"a.png: the print couldn't be saved: it's too large" in afterwards.splitlines()

for columns, rows in [(1, 1), (1000, 1), (1, 1000), (1000, 1000)]:
    pixels = pixels_of(listed_print(f"-s 5 -n 1 --columns {columns} --rows {rows}"))
    assert max(pixels) == (columns - 1, 2 * rows - 1)

# Once the last frame is listed, nothing loses the print. A pipe holds under 2,000 lines, so the run
# can't get from one of these to the turn or the end while it isn't read.
LONG = "-s 5 -n 5000 --columns 4 --rows 1"
expected = listed_print(LONG)
for start, contents in [(b"forwards 20 ", OLDER), (b"forwards 5000 ", expected), (b"backwards 4990 ", expected)]:
    for number in [signal.SIGINT, signal.SIGTERM, signal.SIGKILL, signal.SIGPIPE]:
        PRINT.write_bytes(OLDER)
        default_interrupt = lambda: signal.signal(signal.SIGINT, signal.SIG_DFL)
        process = subprocess.Popen(printing(LONG), stdout=subprocess.PIPE, preexec_fn=default_interrupt)
        assert any(line.startswith(start) for line in process.stdout)
        if number == signal.SIGPIPE:
            process.stdout.close()
        else:
            process.send_signal(number)
        assert process.wait() == -number and take_print() == contents, (start, number)

# A pipe that's closed doesn't end it in the middle of the save.
reading, writing = os.pipe()
os.close(reading)
assert subprocess.run(printing("-s 5 -n 20"), stdout=writing).returncode == -signal.SIGPIPE and os.listdir() == []

# A listing that can't be written still exits with 101, and keeps a print that it got to.
expected = listed_print("-s 5 -n 20")
with open("/dev/full", "wb") as full:
    assert subprocess.run(printing("-s 5 -n 20"), stdout=full, stderr=subprocess.DEVNULL).returncode == 101
assert take_print() == expected

# A print goes where a link leads, and a device is written in place.
for target, exit_code in [("../elsewhere.png", 0), ("/dev/null", 0), ("/dev/full", 1)]:
    PRINT.symlink_to(target)
    assert subprocess.run(printing("-s 5 -n 20"), capture_output=True).returncode == exit_code
    assert os.readlink(PRINT) == target and os.listdir() == [PRINT.name]
    PRINT.unlink()
assert Path("../elsewhere.png").read_bytes() == expected
