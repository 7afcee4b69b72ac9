# Marbling in Reverse

This is a terminal toy that swirls ink, and then plays the swirls backwards. It's for anyone who likes
marbling, or wants to watch checkpointing at work.

A step blurs the ink and can't be undone, and the program only keeps eight snapshots. So it makes each
frame on the way back by restoring an earlier snapshot and stepping forward again. Binomial
checkpointing chooses the snapshots, so a thousand steps there and back take 4,290 forward steps in
all, which is the known minimum.

## Running it
Run these from the project's folder. The terminal needs UTF-8, whatever the locale says.

    stet build                               # writes tmp/main
    tmp/main                                 # a new marbling that fills the terminal
    tmp/main --seed 5 --steps 300            # the same one every time, at the same size
    tmp/main --fast                          # without pauses
    tmp/main --recipe recipes/nonpareil.txt  # strokes from a file
    tmp/main --print tmp/marbling.png        # keep the finished marbling
    tmp/main --seed 5 | tail -n 4            # in a pipe, it lists the frames instead

Space pauses, `.` goes one frame at a time, and `q` quits. `--help` lists the other options.

The grid of ink is called the *bath*. Under it is a timeline, on which `●` is the frame that you see
and each `◆` is a snapshot. A *listing* takes the place of that drawing in a pipe, or with `--list`. It
has a line for each frame, with its direction, its number, a hash of all its ink, and the frames that
are in the snapshots' slots. Either way, the run ends with a report:

    Seed 5, 80 by 22: 1,001 frames each way.
    Forward steps: 4,290 (1,000 to stir, 3,290 to unstir), the minimum for 8 slots.

With `--fast`, on four cores with AVX-512, a thousand steps reverse in about 0.1 s on a terminal of 80 by
24, and 0.3 s at 200 by 50. At that size, 5,000 steps there and back take about 3.5 s to draw or 2 s to
list, and 11 MB of memory. No frame is skipped, and that drawing is about 450 MB of output, so a slow
terminal adds its own time.

## Recipes
`--recipe FILE` stirs your strokes, one to a line, and unstirs them as usual. `--recipe -` reads them
from standard input. This is recipes/nonpareil.txt, which combs the ink into rows of small arches:

    rake right at 50,50 size 10 steps 120
    rake left at 50,56 size 10 steps 120  # and back
    comb down size 7 steps 80

A line has lower-case words, with spaces or tabs between them. Blank lines, and everything from a `#`,
are ignored. First comes `rake`, `comb`, `stylus`, `whirl`, `eddies` or `dropper`, or `any` to leave
the tool to the seed. Details follow in any order, each once at most, with numbers in plain digits.
Lines end in LF or CR LF. Any other CR makes its line bad, even in a comment.

| Detail | For | What it gives |
|-|-|-|
| `left`, `right`, `up` or `down` | rake, comb, stylus | The way on the screen of the comb's teeth, the stylus's tip, or the rake's band just below and right of the place |
| `clockwise` or `counterclockwise` | whirl, eddies | The way of the whirl, or of the eddy just below and right of the place |
| `at X,Y` | all | The place, from 0 to 99 percent across and down from the top left |
| `size S` | all | The size of its marks, from 3 to 50 percent of the square root of the bath's area. A seed picks from 12 to 17 |
| `ink NAME` | dropper | The first ring's ink: `paper`, `dark`, `cool`, `warm` or `bright`. Another ring follows every ten steps |
| `steps N` | all | How long it lasts, from 1 to 10,000, and otherwise 40. A stylus moves a cell a step, and passes its place halfway |

Whatever the run's kth stroke leaves out is what the seed gives its kth stroke with no recipe. `clear`,
alone on a line before any stroke, starts from bare paper. The seed still picks the colors.

The run is as long as the recipe. With fewer `--steps` it turns back there, and with more the strokes
start over on the same ink, while k keeps counting.

A recipe is refused, with exit code 2 and before anything is shown, if it has any other line, can't be
read, has no strokes or is over 1,000,000 bytes. The message gives the first bad line, as in
`r.txt:4: only a dropper takes ink`. The largest recipe takes about 30 MB more memory.

## Prints
`--print FILE` saves the frame at which the run turns back as a PNG, whether the run is drawn or listed.
It has the whole bath, one pixel wide for each column and two high for each row, in the colors of a
full-color terminal whatever yours is.

For a large print, list a large bath. A stroke's marks grow with the bath, but a step moves ink by one
cell at most, and a pixel is two cells wide. So a larger bath needs more steps for the same pattern.
This nonpareil has strokes of 500, 500 and 340 steps, and gives 400 by 400 pixels in a few seconds:

    tmp/main --seed 5 --recipe recipes/large-nonpareil.txt --columns 400 --rows 200 \
      --print tmp/large.png > /dev/null

The print is saved just before that frame is shown, and replaces an older FILE whole. A drawing first
waits until every earlier frame has been written to the terminal. So stopping sooner leaves FILE as it
was, a pause or a suspension puts the save off, and stopping on the way back keeps the print. It isn't
compressed: the largest is 6 MB, and takes about 20 MB more memory to make.

A FILE that doesn't end in `.png`, is a folder, or is in a folder that doesn't exist is refused, with
exit code 2 and before anything is shown. If the print can't be saved for another reason, the run goes
on, gives FILE and the reason on standard error, and exits with 1 in place of 0. There are five limits:
- **If the save's last sync fails,** the program says that the print "couldn't be saved", though FILE is
  already the new print.
- **A signal in the middle of the save** gives the disk three more seconds, however slow its syncs are.
  If that's too little, the program says that the print "couldn't be saved", and FILE is as it was. Or it
  says that it "may not have been saved": FILE is the new print, but a power cut could undo that. A
  listing only hurries for SIGINT, SIGTERM, SIGHUP, SIGQUIT and SIGXCPU, and otherwise finishes its save.
- **A disk that hangs in anything but a sync,** such as a write or a rename, can't be given up on. Five
  seconds after a signal, the program ends with "the grace period after a signal ran out", and no
  report. Even after a report, the system may keep the process until the disk has finished a sync.
- **A power cut, a signal that it can't catch, or such a disk,** in the middle of the save, may leave a
  hidden file beside FILE. So may a second Ctrl-C or SIGINT, which may end the program at once. The next
  print to FILE removes it.
- **A FILE under /dev or /sys,** other than in /dev/shm, is written in place, as a device has to be.

## Stopping it
`q`, Ctrl-C or a signal that would end it puts the terminal back and prints the report, which only
calls its count the minimum if the run got back to frame 0. Ctrl-Z or SIGTSTP gives the terminal back
until `fg`. Ctrl-C ends it by SIGINT, and passes that on to a script that started it, so it stops a
shell's loop. `q` exits with 0, so a loop goes on. There are four limits:
- **A script's loop** only stops on Linux with /proc, and if the script is in the terminal's foreground
  with it. A loop at the prompt needs neither.
- **Signals that it can't catch** leave the terminal as it is, so run `reset`. No program can catch
  SIGKILL or SIGSTOP. One in Stet also can't catch SIGTTIN, SIGTTOU, the two that the C library keeps
  (32 and 33), or the faults: SIGABRT, SIGBUS, SIGFPE, SIGILL, SIGSEGV, SIGSTKFLT, SIGSYS and SIGTRAP.
- **A terminal that has stopped reading** holds up keys and SIGTSTP. A signal that ends the program
  still does so within five seconds and gives the keyboard back, but not the screen or the report.
- **A shell that takes the terminal first** keeps the marbling on the screen until `fg`. That can
  happen if a script started it, and SIGTSTP is sent to the script too.

A listing that can't be written, as on a full disk, stops and exits with 101.

## How it works
The *reel* is the part that works out the frames, and the *player* is the part that draws them. With
`--fast`, the reel can be ahead of the screen.

| In src/ | What it has |
|-|-|
| main.stet, exit_code.stet | The options, the choice of a listing or a drawing, and the exit codes |
| binomial.stet | The minimum, and where the next snapshot goes |
| schedule.stet | The moves: step, save, restore and show |
| reel.stet, grids.stet | The making of those moves, and the eight slots and the working frame |
| bath.stet, pattern.stet | Five inks on a grid, and the starting picture |
| notation.stet, recipe.stet | Reading a recipe, and finding the stroke that a step belongs to |
| strokes.stet, curves.stet, disc.stet | The six tools that stir the inks, their flows' curves, and the dropper's ink |
| model.stet | What a step does, in exact arithmetic. Only the proofs use it |
| stirrer.stet, flow.stet | One step, as a band for each core and a sweep down each band |
| strip.stet, blend.stet | A sweep's strips of 32 columns, and their arithmetic in 16-bit vectors |
| listing.stet, fingerprint.stet, report.stet | The listing, its hash, and its lines and the report |
| palette.stet, picture.stet, painter.stet, status.stet | What the screen shows, and the bytes for it |
| printer.stet, png.stet | Checking and saving the print, and its file's format |
| keys.stet, player.stet, sender.stet | The keys, the pace, and the thread that writes to the terminal |
| session.stet, signals.stet | Taking the terminal and giving it back, suspending, and the signals |

A module's tests are beside it, and those in src/scenes/ run the whole program on a simulated machine.
The scripts in test/ run it on a real terminal and disk, and share the code in test/helpers/.

## What's proved
`stet prove` proves these for every seed, recipe, size and length of run, and any number of cores. It
assumes the claims of Stet's libraries, that the compiler is right, and that memory doesn't run out.
Each is about one part of the program, and none rules out a panic unless it says so.

- **The frames.** Frame n is, bit for bit, what n steps make of the starting picture, so it's the same
  in both directions. The fast code for a step gives just the answer that model.stet defines, and
  never panics. The reel gives the frames first to last and then last to first, once each way, and
  never runs forever between two of them.
- **The count.** The reel counts every step, and ends at Griewank's minimum, r × frames − C(8 + r, 9),
  where r is the least number with C(8 + r, 8) ≥ frames. A run counts as complete if, and only if, the
  reel is back at frame 0. Moving any one snapshot within its stretch wouldn't save a step. That no
  other kind of schedule does better is Griewank's theorem, which isn't proved again here.
- **The slots.** There are at most eight snapshots. They and the frame that's being stirred fit in the
  starting picture and eight grids, and a step's scratch space doesn't grow with the run. Saving a
  frame in a slot or restoring it never allocates memory, though noting its number may.
- **The recipe.** Each step, stirred or recomputed, is at the right point of the right stroke, which has
  the tool, length, place and ink that the recipe gives. Two recipes that begin with the same strokes
  give the same frames until those end, from the same seed and starting picture.
- **Refusals.** If the recipe or the print's file is refused, nothing is listed or drawn, and the exit
  code is 2.
- **The listing.** Unless it finds that output was lost, it makes a line for each frame each way, in
  order and with that frame's hash, and then a report whose count is the minimum. It checks for lost
  output about every 100 steps. If it finds any, it takes no more steps and returns the code 101.
- **The drawing.** The player sends a picture of each frame before the reel moves on, with any caption
  made from the same frame, and none of a frame that's only being recomputed. Pictures wait in order,
  and the player doesn't go on while more than 32 are unwritten. Unless a write fails or a signal
  comes, it doesn't stop until they've all been written. Before every step, it asks whether it's time
  to read the keys.
- **The print.** It's made from the reel's last frame and its seed, and nothing else writes a file. The
  save is tried before that frame is listed or drawn. A listing tries once at most, and only with
  `--print`. If it loses no output, its code is 1 if the save failed and otherwise 0. The player only
  begins the save once every earlier picture has been written, it has then looked for keys and signals,
  and the next command isn't one that stops or suspends it.

## What's only tested
`stet test --scripts` checks these on examples and generated cases, so a mistake could get past it.

- **The joins between the proved parts.** These take your options and recipe to the reel, the reel and
  the print to the player and back across a suspension, the pictures to the thread that writes them,
  and a run's outcome to its report and exit code.
- **Recipes and strokes.** Tests cover how text becomes strokes, which recipes are refused, what the
  seed fills in, each stroke's way and size, and what it does to the bath.
- **That an accepted recipe plays to the end.** Indexes and sums outside a step, a stroke's speed and
  the number of waiting pictures are checked as the program runs, and a failed check stops it. Strokes
  are tried at random, and at their limits on the smallest, thinnest and largest baths.
- **What you see.** The starting picture, the curves, the hash and the drawing are each compared with a
  plain version. Tests also cover the wording and order of the output, and that the screen gets each
  frame once each way, for its whole time. A few runs have to give fixed bytes on one, three and four
  cores, with AVX-512, without it and with no vector code. No other kind of processor has been tried.
- **Keys and signals.** Tests cover each key and how soon it's read, resizing, suspending, stopping a
  shell's loop, and getting the terminal back after each signal that the program can catch.
- **The print's file.** Tests cover which files are refused, that a print is a valid PNG with a
  full-color terminal's pixels, and that a stop or a pause comes before the save. They check that FILE
  is the old one or the new after a kill, a power cut or a failing disk. The test of signals on a slow
  disk is skipped without strace.
- **Time and memory.** A thousand steps at 80 by 24 have to reverse in under two seconds, and a run ten
  times as long may take no more memory. Larger runs are left to the scripts in slow/, as in
  `PROGRAM=tmp/main slow/limits.py`, which take a few minutes and need a quiet machine.
