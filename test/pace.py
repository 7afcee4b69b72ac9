#!/usr/bin/env python3
"""Times the frames of the built program, $PROGRAM, on a real pseudo-terminal."""
import signal

from helpers.measures import shortest_stay

signal.alarm(300)

# On the way back, some of these frames take longer to work out than they're to stay.
seconds, caption = shortest_stay("-n 60 --columns 200 --rows 200")
assert seconds >= 0.025, (seconds, caption)
