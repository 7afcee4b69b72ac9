# Marbling in Reverse

A terminal toy that swirls ink, and then plays the swirls backwards from eight snapshots. A step
blurs the ink and can't be undone, so each frame on the way back is made by restoring an earlier
snapshot and stepping forward again. Binomial checkpointing chooses the snapshots, so a thousand
steps there and back take 4,290 forward steps in all, which is the known minimum.

    stet build                               # writes tmp/main
    tmp/main                                 # a new marbling that fills the terminal
    tmp/main --seed 5 --steps 300            # the same one every time, at the same size
    tmp/main --fast                          # without pauses
    tmp/main --recipe recipes/nonpareil.txt  # strokes from a file
    tmp/main --print tmp/marbling.png        # keep the finished marbling
    tmp/main --seed 5 | tail -n 4            # in a pipe, it lists the frames instead

The terminal needs UTF-8, whatever the locale says.

Space pauses, `.` goes one frame at a time, and `q` quits. `--help` lists the other options. Under
the bath is a timeline, on which `●` is the frame that you see and each `◆` is a snapshot. A listing
has a line for each frame, with its direction, its number, a hash of all its ink, and the frames
that are in the slots. Either way, it ends with a report:

    Seed 5, 80 by 22: 1,001 frames each way.
    Forward steps: 4,290 (1,000 to stir, 3,290 to unstir), the minimum for 8 slots.

These times are for 5,000 steps there and back at 200 by 50, on four cores with AVX-512. Other work
was loading the machine, and the version before tuning was timed in the same few minutes.

| | Now | Before tuning |
|-|-|-|
| Drawn on a pseudo-terminal that's read at once | 4.8 s, 10.9 MB | 14 s, 8.6 MB |
| Listed into a pipe | 3.4 s, 9.5 MB | 10.7 s, 8.5 MB |

Under a like load, a thousand steps reversed in 0.2 s at 80 by 24, 0.5 s at 120 by 40 and 1.1 s at
200 by 50. No frame is skipped, so a slow terminal adds its own time. The long run sends it about
450 MB.

## Recipes
`--recipe FILE` stirs your strokes, one to a line, and unstirs them as usual. `--recipe -` reads them
from standard input. This is recipes/nonpareil.txt, which combs the ink into rows of small arches:

    rake right at 50,50 size 10 steps 120
    rake left at 50,56 size 10 steps 120  # and back
    comb down size 7 steps 80

A line has lower-case words, with spaces or tabs between them. Blank lines, and everything from a `#`,
are ignored. First comes `rake`, `comb`, `stylus`, `whirl`, `eddies` or `dropper`, or `any` to leave
the tool to the seed. Details follow in any order, each once at most, with numbers in plain digits.
Lines end in LF or CR LF. Any other CR makes its line bad, even in a comment.

| Detail | For | What it gives |
|-|-|-|
| `left`, `right`, `up` or `down` | rake, comb, stylus | The way on the screen of the comb's teeth, the stylus's tip, or the rake's band just below and right of the place |
| `clockwise` or `counterclockwise` | whirl, eddies | The way of the whirl, or of the eddy just below and right of the place |
| `at X,Y` | all | The place, from 0 to 99 percent across and down from the top left |
| `size S` | all | The size of its marks, from 3 to 50 percent of the square root of the bath's area. A seed picks from 12 to 17 |
| `ink NAME` | dropper | The first ring's ink: `paper`, `dark`, `cool`, `warm` or `bright`. Another ring follows every ten steps |
| `steps N` | all | How long it lasts, from 1 to 10,000, and otherwise 40. A stylus moves a cell a step, and passes its place halfway |

Whatever the run's kth stroke leaves out is what the seed gives its kth stroke with no recipe. `clear`,
alone on a line before any stroke, starts from bare paper. The seed still picks the colors.

The run is as long as the recipe. With fewer `--steps` it turns back there, and with more the strokes
start over on the same ink, while k keeps counting.

A recipe is refused, with exit code 2 and before anything is shown, if it has any other line, can't be
read, has no strokes or is over 1,000,000 bytes. The message gives the first bad line, as in
`r.txt:4: only a dropper takes ink`. The largest recipe takes about 30 MB more memory.

## Prints
`--print FILE` saves the frame at which the run turns back as a PNG, whether the run is drawn or listed.
It has the whole bath, one pixel wide for each column and two high for each row, in the colors of a
full-color terminal whatever yours is.

For a large print, list a large bath. A stroke's marks grow with the bath, but a step moves ink by one
cell at most, and a pixel is two cells wide. So a larger bath needs more steps for the same pattern.
This nonpareil has strokes of 500, 500 and 340 steps, and gives 400 by 400 pixels in a few seconds:

    tmp/main --seed 5 --recipe recipes/large-nonpareil.txt --columns 400 --rows 200 \
      --print tmp/large.png > /dev/null

The print is saved just before that frame is shown, and replaces an older FILE whole. A drawing first
waits until every earlier frame has been written to the terminal. So stopping sooner leaves FILE as it
was, a pause or a suspension puts the save off, and stopping on the way back keeps the print. It isn't
compressed: the largest is 6 MB, and takes about 20 MB more memory to make.

A FILE that doesn't end in `.png`, is a folder, or is in a folder that doesn't exist is refused, with
exit code 2 and before anything is shown. If the print can't be saved for another reason, the run goes
on, gives FILE and the reason on standard error, and exits with 1 in place of 0. There are five limits:
- **If the save's last sync fails,** the program says that the print "couldn't be saved", though FILE is
  already the new print.
- **A signal in the middle of the save** gives the disk three more seconds, however slow its syncs are.
  If that's too little, the program says that the print "couldn't be saved", and FILE is as it was. Or it
  says that it "may not have been saved": FILE is the new print, but a power cut could undo that. A
  listing only hurries for SIGINT, SIGTERM, SIGHUP, SIGQUIT and SIGXCPU, and otherwise finishes its save.
- **A disk that hangs in anything but a sync,** such as a write or a rename, can't be given up on. Five
  seconds after a signal, the program ends with "the grace period after a signal ran out", and no
  report. Even after a report, the system may keep the process until the disk has finished a sync.
- **A power cut, a signal that it can't catch, or such a disk,** in the middle of the save, may leave a
  hidden file beside FILE. So may a second Ctrl-C or SIGINT, which may end the program at once. The next
  print to FILE removes it.
- **A FILE under /dev or /sys,** other than in /dev/shm, is written in place, as a device has to be.

## Stopping it
`q`, Ctrl-C or a signal that would end it puts the terminal back and prints the report, which only
calls its count the minimum if the run got back to frame 0. Ctrl-Z or SIGTSTP gives the terminal back
until `fg`. Ctrl-C ends it by SIGINT, and passes that on to a script that started it, so it stops a
shell's loop. `q` exits with 0, so a loop goes on. There are four limits:
- **A script's loop** only stops on Linux with /proc, and if the script is in the terminal's foreground
  with it. A loop at the prompt needs neither.
- **Signals that it can't catch** leave the terminal as it is, so run `reset`. No program can catch
  SIGKILL or SIGSTOP. One in Stet also can't catch SIGTTIN, SIGTTOU, the two that the C library keeps
  (32 and 33), or the faults: SIGABRT, SIGBUS, SIGFPE, SIGILL, SIGSEGV, SIGSTKFLT, SIGSYS and SIGTRAP.
- **A terminal that has stopped reading** holds up keys and SIGTSTP. A signal that ends the program
  still does so within five seconds and gives the keyboard back, but not the screen or the report.
- **A shell that takes the terminal first** keeps the marbling on the screen until `fg`. That can
  happen if a script started it, and SIGTSTP is sent to the script too.

A listing that can't be written, as on a full disk, stops and exits with 101.

## How it works
| In src/ | What it has |
|-|-|
| main.stet, exit_code.stet | The options, the choice of a listing or a drawing, and the exit codes |
| binomial.stet | The minimum, and where the next snapshot goes |
| schedule.stet | The moves: step, save, restore and show |
| reel.stet, grids.stet | The making of those moves, and the eight slots and the working frame |
| bath.stet, pattern.stet | Five inks on a grid, and the starting picture |
| notation.stet, recipe.stet | Reading a recipe, and finding the stroke that a step belongs to |
| strokes.stet, curves.stet, disc.stet | The six tools that stir the inks, their flows' curves, and the dropper's ink |
| model.stet | What a step does, in exact arithmetic. Only the proofs use it |
| stirrer.stet, flow.stet | One step, as a band for each core and a sweep down each band |
| strip.stet, blend.stet | A sweep's strips of 32 columns, and their arithmetic in 16-bit vectors |
| listing.stet, fingerprint.stet, report.stet | The listing, its hash, and its lines and the report |
| palette.stet, picture.stet, painter.stet, status.stet | What the screen shows, and the bytes for it |
| printer.stet, png.stet | Checking and saving the print, and its file's format |
| keys.stet, player.stet, sender.stet | The keys, the pace, and the thread that writes to the terminal |
| session.stet, signals.stet | Taking the terminal and giving it back, suspending, and the signals |

## What's proved
These hold for every seed, recipe, size and length of run, and any number of cores. They assume the
claims of Stet's libraries, that the compiler is right, and that memory doesn't run out.

The *reel* is the part that works out the frames, and the *player* is the part that draws them. With
`--fast`, the reel can be ahead of the screen. The parts are proved one at a time, and these joins
between them are only tested:
- That your options and recipe are the ones that get played, and that a listing's exit code becomes
  the program's.
- That the player is given the run's reel and print, even after a suspension, and that a drawing's
  report and exit code come from them.
- That pictures get from the player to the thread that writes them, and word of that gets back.

**The frames**
- Frame n is, bit for bit, what n steps make of the starting picture, so it's the same in both
  directions. Each snapshot holds its frame too. A step is defined in exact arithmetic, in model.stet.
- The fast code for a step gives just that answer, however the work is shared among the cores, and
  even just after a restore. It never panics, and no overflow changes the ink.
- The reel gives the frames first to last and then last to first, each exactly once each way. It
  always gets to the next one, unless one of the checks below fails.
- That the strokes and the starting inks are the right ones is only tested. What's proved is that each
  step gets the same stroke every time.

**The recipe**
- Each step, whether it's stirred or recomputed, is at the right point of the right stroke, going
  through the recipe in order, over and over.
- A stroke is given the tool, the length, the place and the ink that the recipe says. Its way, its
  size and what it then does to the bath, such as where a drop lands and in what ink, are only tested.
- Two recipes that begin with the same strokes give the same frames until those strokes end, from the
  same seed and starting picture. That picture depends only on the seed, the bath's size and `clear`.
- A recipe is read at most once, before any listing or drawing. If it's refused, neither begins, and
  the exit code is 2. Turning its text into strokes, and which recipes are refused, are only tested.

**The print**
- The print is made from the run's last frame, bit for bit, and from the run's seed, which picks its
  colors. Turning those into a PNG is only tested.
- It isn't saved until the reel has worked that frame out, and nothing else writes a file. That the
  save goes to FILE, replaces it whole, and leaves no other file is only tested.
- A listing tries the save once at most, only with `--print`, and before it lists the last frame. If
  it runs to its end with no output lost, it exits with 1 if the save failed, and otherwise with 0.
- The player tries the save before it draws the last frame, or counts it as shown.
- It only begins the save once every earlier picture has been written, it has then looked for keys
  and signals, and the next command isn't one that stops or suspends it. That the look finds all that
  has come, that such a command goes first, and that a pause puts the save off are only tested.
- If FILE is refused, nothing is listed, drawn or saved, and the exit code is 2. Which files are
  refused is only tested.

**The steps and the slots**
- The reel counts every step that it takes, and the count ends at Griewank's minimum,
  r × frames − C(8 + r, 9), where r is the least number with C(8 + r, 8) ≥ frames.
- A run counts as complete if, and only if, the reel is back at frame 0, and its count is then that
  minimum. The report's words, and that a stopped drawing prints one, are only tested.
- Moving any one snapshot to another of the frames that it was chosen from wouldn't save a step. That
  no other kind of schedule does better either is Griewank's theorem, which isn't proved again here.
- There are at most eight snapshots. They and the frame that's being stirred fit in the starting
  picture and eight grids of the bath's size. A step's scratch space has limits that don't depend on
  the run's length. The whole program's memory is only tested.
- Saving a frame in a slot or restoring it never allocates memory. Noting its number may, and so
  does a step, for a while.

**The listing**
- Unless it finds that output was lost, it prints one line for each frame each way, and then a report
  whose count is the minimum.
- It checks for lost output about every 100 steps, even while it's recomputing. If it finds any, it
  takes no more steps and doesn't exit with 0. The exit code for a loss after the last check is only
  tested.
- The lines are made in the frames' order, and each has the hash that's taken of its own frame. The
  hash itself, the lines' wording and their printing in order are only tested.

**The terminal**
- The player sends a picture of each frame before the reel moves on, and any caption with it is made
  from the same frame. It sends none of a frame that's only recomputed on the way to the next. What a
  picture and a caption look like is only tested.
- Pictures wait in order, each with its own caption. Each gets one try at being written, before the
  next is taken.
- The player doesn't go on while more than 32 pictures are unwritten. Unless a write fails or a signal
  comes, it doesn't stop until they've all been written.
- Before every step, the player asks whether it's time to read the keys. That it then reads them every
  40 ms is only tested.

## What's checked as it runs
A failed check is a panic, which stops the program and never gives a wrong frame.
- The indexes and the sums in the schedule, the recipe, the strokes, the starting picture, the hash,
  the drawing and the print, and that no stroke moves ink more than a cell in a step.
- That no more than 33 pictures are ever waiting, which is the 32 and the one to be written next.

## What's only tested
- That a recipe's text gives the strokes that it says, that bad lines are refused, that no kind of line
  end drops a stroke, that the seed fills in the rest, and that the caption names the tool.
- That an accepted recipe fails none of those checks, and so plays to the end. Strokes are tried at
  random, and at the limits of their details on the smallest, thinnest and largest baths.
- The starting picture's inks, the curves, the hash, the pictures and the painter, each against a
  plain version.
- That the curves' estimates stay inside their margin, by putting cells a hair from a boundary. If
  one didn't, a seed would give another marbling than it used to, but still the same both ways.
- That a few runs on one, three and four cores write every byte that they did before any tuning. It's
  checked on a build with no vector code, one without AVX-512, and the usual one, which only uses
  AVX-512 if the machine has it. No other kind of processor has been tried.
- That the screen gets each frame just once unless it's redrawn, and that the report prints its
  count. The pictures are compared in both directions on an emulated terminal, and the sender and its
  thread are run in many orders, with a full backlog and with a write that fails.
- That each frame gets its time, with slow steps, slow writes and suspensions. It's counted from when
  the terminal has taken the frame, since a program can't tell when that's shown.
- That Ctrl-C stops a loop at bash's prompt, in a subshell, and in a bash or an sh script.
- The keys, resizing, and getting the terminal back after `q`, Ctrl-C or each signal that it can catch.
  That includes a `q` that follows any other keys, and a `q` or a signal that comes while a frame is
  being worked out.
- That a print is a valid PNG, by zlib, with the pixels that a full-color terminal is sent, and is the
  same file drawn or listed, on any terminal. That FILE is the old one or the new after a kill, a power
  cut or a failing disk at each step of the save, and that a signal during it leaves no other file.
  Signals are tried with syncs of 1.4 to 7 s, by test/print_slow_disk.py, which is skipped without strace.
- That a suspended run goes on from where it was, with the same reel and no copy of it.
- That a thousand steps at 80 by 24 reverse in under two seconds, and that a run ten times as long
  takes no more memory, by test/optimized.py. Larger baths and longer runs are left to
  `PROGRAM=tmp/main slow/limits.py`, `slow/load.py` and `slow/pace.py`, which take a few minutes and
  need a quiet machine.
