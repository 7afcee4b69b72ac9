# Notes

## Open questions about the spec
- **Does the first pass count toward "the number of forward steps"?** It does here, as it does in
  Griewank's minimum. A run of n steps has n + 1 frames, so 1,000 steps take 4,290 in all: 1,000
  while stirring and 3,290 while unstirring. The report gives all three numbers.
- **Is the last frame shown once or twice at the turn?** "Exactly once" is read as once in each
  direction, so the last frame ends the way forwards and also begins the way back.
- **Does the memory limit cover drawing?** It's read as a limit on grids of ink: eight slots, one
  working grid, and a few rows for each core while a step is taken. Drawing also keeps the text of
  the frame that's being sent, and two bytes for each character on the screen, so that it only sends
  what changed. That picture is a fortieth of a grid, and no frame can be rebuilt from it. With
  `--fast`, up to 32 more wait their turn to be sent, and each is shown once and dropped. All of them
  together are smaller than the grid that's saved by keeping the first slot as one ink for each cell.
- **Do the terminal's bytes have to stay the same, or only its pictures?** Tuning kept every byte.
  Sending each frame's characters grouped by color would show the same pictures in about half as
  many, and on a fast run the terminal is now much of the time.
- **Should a signal wait for the frames that haven't been sent?** It doesn't, so that a terminal that
  has stopped reading can't hold it up. The report may then name a frame that's up to 32 past the last
  one on the screen.
- **Is `--fps` a rate to keep, or a limit?** It's a limit. Each frame gets at least its time, and what
  a wait overruns isn't made up, so 40 plays at about 39, 100 at 93 and 1,000 at 640.

## Rules that must always hold
1. Each frame that I see going backwards is, bit for bit, the one that I saw going forwards.
2. I see every frame exactly once each way: first to last, and then last to first.
3. The run takes the fewest forward steps that eight slots allow, and tells me how many it took.
4. There are never more than eight snapshots, and one of them is the starting picture. A longer run
   takes no more memory.
5. The same seed and size give me the same marbling.
6. A thousand steps on a terminal-sized bath reverse in a second or two without pauses.
7. When it ends, or I stop it by a key, SIGINT, SIGTERM, SIGHUP or SIGQUIT, I get my terminal back as
   it was.
8. A listing that can be written has every line. One that can't never exits with 0.
9. A report calls its count the minimum if, and only if, the run got back to frame 0.

## Other rules that a user would notice
- A run has from 0 to 4,294,967,295 steps. A bath has from 1 to 1,000 columns and rows, so it doesn't
  fill a larger terminal. The largest takes about 650 MB.
- The bath keeps its size for the whole run. A window that's smaller shows its top left, and one of
  under three rows leaves out the timeline and the caption.
- A listing's bath is 80 by 22 unless the options say otherwise. A dumb terminal gets the listing.
- It plays at 40 frames a second, and rests on the first and last frames. `--fast` overrides both,
  and `--fps` too.
- It uses every core on a bath that's large enough, but leaves two for the terminal while it draws.
  STET_CORES lowers the number, and the output is the same on any number.
- With `--fast`, the screen may be up to 32 frames behind the stirring, or fewer on a slow terminal.
  They're all shown before a pause or `q` takes effect, but a signal drops them.
- The seed also picks one of four sets of inks. They're shown in full color, 256 colors or 16, as the
  terminal allows, and as characters under NO_COLOR.
- A run is complete once frame 0 has been shown going backwards. From then on, any stop gives the
  full report, paused or not. An earlier stop reports its frame and its steps so far.
- A listing that's interrupted has no report.
- While it draws, every signal that it can catch and that would end it acts as SIGTERM does. The
  terminal comes back, the report is printed, and it ends by that signal. One that it was started
  ignoring stays ignored.
- SIGTSTP acts as Ctrl-Z does. After `fg` it redraws and goes on, with no frame lost and no step
  added. If it was working out a frame, the screen is blank until that's ready.
- Ctrl-L redraws the current frame, as a resize does, and Ctrl-Z suspends. Other keys do nothing.
- `q`, Ctrl-C and Ctrl-Z go ahead of any keys that are still waiting their turn. They and signals
  also get through while a frame is being worked out, which can take seconds on the way back. Other
  keys and a resize wait for that frame.
- It exits with 0 at the end or after `q`, 130 after Ctrl-C, 2 for a bad option, and 1 if the terminal
  can't be used. A listing exits with 141 if its pipe is closed. If it can't be written, as on a full
  disk, it stops within about 100 steps and exits with 101.
