# Marbling in Reverse

A terminal toy that swirls ink, and then plays the swirls backwards from eight snapshots. A step
blurs the ink and can't be undone, so each frame on the way back is made by restoring an earlier
snapshot and stepping forward again. Binomial checkpointing chooses the snapshots, so a thousand
steps there and back take 4,290 forward steps in all, which is the known minimum.

    stet build                        # writes tmp/main
    tmp/main                          # a new marbling that fills the terminal
    tmp/main --seed 5 --steps 300     # the same one every time, at the same size
    tmp/main --fast                   # without pauses
    tmp/main --seed 5 | tail -n 4     # in a pipe, it lists the frames instead

Space pauses, `.` goes one frame at a time, and `q` quits. `--help` lists the other options. Under
the bath is a timeline, on which `●` is the frame that you see and each `◆` is a snapshot. A listing
has a line for each frame, with its direction, its number, a hash of all its ink, and the frames
that are in the slots. Either way, it ends with a report:

    Seed 5, 80 by 22: 1,001 frames each way.
    Forward steps: 4,290 (1,000 to stir, 3,290 to unstir), the minimum for 8 slots.

Without pauses, a thousand steps reverse in 0.3 s at 80 by 24, 0.9 s at 120 by 40 and 1.7 s at 200 by
50. On a busy machine, those were up to 1 s, 2.4 s and 3.8 s. No frame is skipped, so a slow terminal
adds its own time: through tmux, the whole trip there and back took 3 to 4 s at 80 by 24, and 11 to
13 s at 200 by 50.

## How it works
| In src/ | What it has |
|-|-|
| binomial.stet | The minimum, and where the next snapshot goes |
| schedule.stet | The moves: step, save, restore and show |
| reel.stet | The eight slots and the working grid, which make those moves |
| bath.stet, strokes.stet | Five inks on a grid, and the six tools that stir them |
| flow.stet | One step's moving and blurring, in 16-bit vectors |
| palette.stet, painter.stet, status.stet, player.stet | The screen and the keys |

## What's proved
These hold of the reel, for every seed, size and length of run, unless it panics or runs out of
memory.
- It gives the frames first to last and then last to first, each exactly once each way.
- In both directions, frame n is bit for bit what n steps straight from the starting picture give.
- It has eight slots, and the first always holds the starting picture.
- It counts every step that it takes, and the count ends at Griewank's minimum,
  r × frames − C(8 + r, 9), where r is the least number with C(8 + r, 8) ≥ frames.
- Putting any of its snapshots somewhere else in its stretch wouldn't save a step. That no other
  kind of schedule does better either is Griewank's theorem, which isn't proved again here.

## What's only tested
- That each of the reel's frames reaches the screen or the listing, and that the report prints its
  count. The pictures are compared in both directions on an emulated terminal.
- The ink's arithmetic and the painter, each against a plain version. Their indexes, and the speed
  of each stroke, are checked as the program runs.
- The keys, resizing, and getting the terminal back after `q`, Ctrl-C or SIGTERM.
- Time and memory, by `PROGRAM=tmp/main slow/limits.py`, which takes a few minutes and needs a
  quiet machine.
