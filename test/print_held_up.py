#!/usr/bin/env python3
"""Plays the built program, $PROGRAM, on a terminal that stops reading just before the print."""
import signal
import time

from helpers.prints import OLDER, draw_over_older, enter_new_folder, listed_print, only_print

signal.alarm(300)
enter_new_folder()


def held_up():
    run = draw_over_older("--fast", 120, 40)
    run.read_until(b">>  980/1000")
    time.sleep(1)
    assert only_print() == OLDER
    return run


for stop, exit_code in [(b"q", 0), (signal.SIGTERM, -signal.SIGTERM)]:
    run = held_up()
    run.send(stop)
    time.sleep(0.5)
    assert run.finish() == exit_code and only_print() == OLDER, stop

# A pause only puts the save off.
run = held_up()
run.pause()
time.sleep(0.5)
assert only_print() == OLDER
run.send(b" ")
assert run.finish() == 0 and only_print() == listed_print("-s 1 --columns 120 --rows 38 --list")
