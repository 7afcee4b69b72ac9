# Marbling in Reverse

A terminal toy that swirls ink, and then plays the swirls backwards from eight snapshots. A step
blurs the ink and can't be undone, so each frame on the way back is made by restoring an earlier
snapshot and stepping forward again. Binomial checkpointing chooses the snapshots, so a thousand
steps there and back take 4,290 forward steps in all, which is the known minimum.

    stet build                        # writes tmp/main
    tmp/main                          # a new marbling that fills the terminal
    tmp/main --seed 5 --steps 300     # the same one every time, at the same size
    tmp/main --fast                   # without pauses
    tmp/main --seed 5 | tail -n 4     # in a pipe, it lists the frames instead

Space pauses, `.` goes one frame at a time, and `q` quits. `--help` lists the other options. Under
the bath is a timeline, on which `●` is the frame that you see and each `◆` is a snapshot. A listing
has a line for each frame, with its direction, its number, a hash of all its ink, and the frames
that are in the slots. Either way, it ends with a report:

    Seed 5, 80 by 22: 1,001 frames each way.
    Forward steps: 4,290 (1,000 to stir, 3,290 to unstir), the minimum for 8 slots.

These times are for 5,000 steps there and back at 200 by 50, on four cores with AVX-512. Other work
was loading the machine, and the version before tuning was timed in the same few minutes.

| | Now | Before tuning |
|-|-|-|
| Drawn on a pseudo-terminal that's read at once | 4.8 s, 9.8 MB | 14 s, 8.6 MB |
| Listed into a pipe | 3.4 s, 8.6 MB | 10.7 s, 8.5 MB |

Under a like load, a thousand steps reversed in 0.2 s at 80 by 24, 0.5 s at 120 by 40 and 1.1 s at
200 by 50. No frame is skipped, so a slow terminal adds its own time. The long run sends it about
450 MB.

## How it works
| In src/ | What it has |
|-|-|
| binomial.stet | The minimum, and where the next snapshot goes |
| schedule.stet | The moves: step, save, restore and show |
| reel.stet | The eight slots and the working frame, which make those moves |
| bath.stet, pattern.stet | Five inks on a grid, and the starting picture |
| strokes.stet, curves.stet | The six tools that stir the inks, and the curves of their flows |
| flow.stet, stirrer.stet | One step's moving and blurring, in 16-bit vectors, with a band for each core |
| fingerprint.stet, report.stet | The listing's hash, and its lines |
| palette.stet, picture.stet, painter.stet, status.stet | What the screen shows, and the bytes for it |
| player.stet, sender.stet | The keys and the pace, and the thread that writes to the terminal |

## What's proved
These hold of the reel, for every seed, size and length of run, whenever it gives an answer.
- It gives the frames' numbers first to last and then last to first, each exactly once each way.
- It has at most eight snapshots, in eight grids and a starting picture that never changes.
- It counts every step that it takes, and the count ends at Griewank's minimum,
  r × frames − C(8 + r, 9), where r is the least number with C(8 + r, 8) ≥ frames.
- Putting any of its snapshots somewhere else in its stretch wouldn't save a step. That no other
  kind of schedule does better either is Griewank's theorem, which isn't proved again here.

## What's only tested
- That frame n is bit for bit what n steps straight from the starting picture give, in both
  directions, and that the reel always gets to its next frame. Both were proved before the steps
  were spread over cores, and haven't been proved again.
- That each of the reel's frames reaches the screen or the listing, and that the report prints its
  count. The pictures are compared in both directions on an emulated terminal.
- The starting picture, the curves, the ink's arithmetic, the bands, the hash and the painter, each
  against a plain version. Their indexes, and the speed of each stroke, are checked as the program
  runs.
- That a few runs on one, three and four cores write every byte that they did before any tuning.
- The keys, resizing, and getting the terminal back after `q`, Ctrl-C or SIGTERM.
- Time and memory, by `PROGRAM=tmp/main slow/limits.py` and `slow/load.py`, which take a few minutes
  and need a quiet machine.
