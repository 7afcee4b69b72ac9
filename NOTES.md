# Notes

## Open questions about the spec
None.

## Rules that must always hold
1. Each frame that I see going backwards is, bit for bit, the one that I saw going forwards.
2. I see every frame exactly once each way: first to last, and then last to first. Unless I use
   `--fast` or a key, each stays on the screen for at least its time.
3. The run takes the fewest forward steps that eight slots allow, and tells me how many it took. Its
   report calls that count the minimum if, and only if, the run got back to frame 0.
4. There are never more than eight snapshots, and one of them is the starting picture. A longer run
   takes no more memory. The limit is on grids of ink, so the drawing's record, the 32 waiting
   pictures, the recipe and the print are allowed.
5. The same seed, size and recipe give me the same marbling, on any number of cores. With the same
   steps, they give the same print's file, drawn or listed.
6. A thousand steps on a terminal-sized bath reverse in a second or two without pauses.
7. However I stop it, short of the limits in README.md, I get my terminal back as it was.
8. A listing that can be written has every line. One that can't never exits with 0.
9. Every step makes the stroke that my recipe gives it, both when stirring and when it's recomputed.
10. Changing a stroke, or adding one, never changes a frame from before that stroke begins.
11. A recipe is either refused before anything is shown, or plays to the end on any bath. No kind of
    line end ever drops a stroke from it without a word.
12. My print is the finished marbling, pixel for pixel. Its file is only ever what it was before, or
    the whole new print.
13. If I stop a drawing before its save begins, the print's file stays as it was. The save never begins
    while an earlier frame is still unwritten.

## Other rules that a user would notice
### The run
- A run has from 0 to 4,294,967,295 steps. A bath has from 1 to 1,000 columns and rows, so it doesn't
  fill a larger terminal. The largest takes about 650 MB.
- It uses every core on a bath that's large enough, but leaves two for the terminal while it draws.
  STET_CORES lowers the number.
- A run is complete once frame 0 has been shown going backwards. From then on, any stop gives the full
  report, paused or not. An earlier stop reports its frame and its steps so far, and frame 0 if
  nothing has been shown. A listing that's interrupted has no report.
- It exits with 0 at the end, 1 if the terminal can't be used, 2 for a bad option, and 130 if its
  keyboard closes. A listing exits with 141 if its pipe is closed.
- A listing's bath is 80 by 22 unless the options say otherwise. A dumb terminal gets the listing.

### The screen
- The bath keeps its size for the whole run. A window that's smaller shows its top left, and one of
  under three rows leaves out the timeline and the caption.
- The seed picks one of four sets of inks. They're shown in full color, 256 colors or 16, as the
  terminal allows, and as characters under NO_COLOR.
- It plays at 40 frames a second, or `--fps`, and rests on the first and last frames. `--fast`
  overrides all of that. The rate is a limit: a frame's time starts once it's been written to the
  terminal, and the next is only worked out when that's over. So a large bath or a slow terminal makes
  the run longer.
- With `--fast`, the screen may be up to 32 frames behind the stirring, or fewer on a slow terminal.
  They're all shown before a pause or `q` takes effect, but a signal drops them. So its report may be
  up to 32 frames ahead of the screen, and is the full one if that takes it to frame 0.

### Keys and signals
- Ctrl-L redraws the current frame, as a resize does. Alt is ignored, so Alt-Q quits as `q` does. Keys
  that neither this page nor README.md names do nothing.
- `q`, Ctrl-C and Ctrl-Z go ahead of any keys that are still waiting their turn. They and signals
  also get through while a frame is being worked out, which can take seconds on the way back. Other
  keys and a resize wait for that frame. All keys wait for a save that has begun.
- A signal that stops a drawing also ends the program by that signal, after the report. One that it was
  started ignoring stays ignored, which it learns from /proc/self/status, and one that was only blocked
  is caught. But an ignored SIGQUIT prints the runtime's stacks, and the run goes on. Ctrl-C ends it
  even if SIGINT was being ignored.
- After `fg` it redraws the frame for its whole time and goes on, with no frame lost and no step added.
  If it was working out a frame, the screen is blank until that's ready.
- After `bg` it stops again, to wait for the terminal. SIGTERM then ends it with no report, and a
  signal such as SIGUSR1 waits for `fg`.

### Recipes
- A recipe's comments needn't be UTF-8, and its numbers may have leading zeros. A byte-order mark at
  its start is ignored.
- Lines are counted by their LFs. A comment may have a VT, an FF, U+0085, U+2028 or U+2029, but its line
  is bad if the next word after one is a tool, `any` or `clear`.
- A stroke has at most one way, so `rake left up` is refused.
- Naming the way that the seed would have turned a whirl or eddies changes nothing, bit for bit.
- A refusal calls standard input `-`. A file that's too large is refused for that, whatever its lines.

### Prints
- `.png` has to be in lower case. The print's file is checked before the recipe is read.
- A listing saves its print as soon as the stirring gets to the last frame, even if its lines can't be
  written.
- A pause that's typed while the last frame is being worked out still puts the save off, though the
  caption can't show it. With no steps, the screen stays blank until the pause ends.
- A listing says at once that its print couldn't be saved, and a drawing when it gives the terminal
  back. Neither tries again later.
- An older print keeps its permissions. If it's read-only, only root replaces it. If the print's file is
  a link, the file that it leads to is replaced.
