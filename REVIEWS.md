# Reviews

## 2027-01-07, of 66eed32
Three bugs, all in stopping a run that has `--print`. I saw no wrong frame, count or pixel.

### What I tried
- About 2,500 random recipes on tiny, thin and ordinary baths, on one to four cores: the frames both
  ways, the count, a stroke added, a second lap and the print. The minimum against a search of every
  split, up to 519 frames. Each tool's ways and each ink, by where a drop ends up in the print.
- Odd recipes: CRs, byte-order marks, bad UTF-8, odd numbers, a million bytes, pipes and links.
- Odd print files: links, pipes, devices, long and odd names, a folder changed during the run, six
  runs at once, the largest bath, and a disk that's slow or fails.
- On terminals: every frame and the print against tmux's screen, windows from 0 by 0 to 2,000 wide,
  resizes, broken key sequences, redirected input, suspensions, hangups, and signals, ignored or not.

### Bugs
In each, a.png begins as an older file. For a slow disk, put this before the command. It makes each
sync take 2 s, and the save has begun once a hidden file appears beside a.png.

    strace -I never -f -o /dev/null -e trace=fsync -e inject=fsync:delay_enter=2000000

**1. Ctrl-C before anything is shown still replaces the older print, if there are no steps.**
- Input: on a terminal, `tmp/main -s 1 -n 0 --columns 1000 --rows 1000 --print a.png`, and Ctrl-C or
  SIGTERM after 0.1 s. Starting takes about half a second, and nothing has been written yet.
- Right: a.png stays as it was. TICKET.md says so of a run that's stopped before it reaches the
  frame, and so does README.md. It does stay with `--list`, or with `-n 1`.
- Seen: no frame is drawn and it ends by the signal, but a.png is replaced by the 6,012,063-byte print,
  every time. The same happens at 1000 by 500.

**2. A second Ctrl-C during a slow save loses the print, and leaves a hidden file behind.**
- Input: on the slow disk, `tmp/main -s 1 -n 3 --list --print a.png`. Once the save has begun, press
  Ctrl-C, and again 0.3 s later. Syncs of 0.7 s are slow enough. A drawing does the same at two
  SIGINTs, though not at two keys.
- Right: no other file is left (TICKET.md). README.md only excuses a power cut or a signal that can't
  be caught, and gives the disk three more seconds after any other. One Ctrl-C does keep the print.
- Seen: it ends by SIGINT with no message. a.png is the older file, and beside it is
  `.a.png.a29205b56ba85779.saving~`, of the print's full size.

**3. One signal during a slow save gives a dump of stacks in place of the report.**
- Input: on the slow disk and a terminal, `tmp/main -s 1 -n 3 --print a.png`. Once the save has begun,
  send the program SIGTERM, SIGINT or SIGUSR1.
- Right: the terminal comes back and the report is printed (NOTES.md, and README.md's "Stopping it").
  The disk gets three more seconds at most. That's what happens with syncs of 1.4 s or of 4 s.
- Seen: with syncs of 2 s, it runs on for over five seconds and prints no report. At SIGTERM I read
  what it prints instead: "stopped: the grace period after a signal ran out", and the runtime's stacks.
  Syncs of 2.7 s and 2.9 s also end in that dump, and so does a listing. The terminal does come
  back, and the print is saved.

### For the owner to decide
I saw each of these. They're documented or look deliberate, but could hurt a user.
- **With `--fast`, a run that looks stopped in time can replace FILE.** At 120 by 40 with `-n 1000`,
  and the terminal held up at frame 981 going forwards, SIGTERM left a new print. So does a `q` that's
  typed while `-f -n 2` is starting on the largest bath. Should the print wait for the screen?
- **A signal during a save on a stalled disk loses the print.** With syncs of 4 s it keeps the older
  file, and gives the reason as "it's busy".
- **"The print couldn't be saved" doesn't always mean that the older one is still there.** If the
  disk fails at the last sync, it says that and exits with 1, but FILE is already the new print.
- **Root replaces a read-only print,** without a word, though NOTES.md says that one isn't replaced.
  I couldn't try another user.
- **A link named FILE is followed wherever it leads,** even one that's made during the run. A text
  file in another folder, whose name didn't end in `.png`, was replaced by the print.
- **A recipe with only CRs for line ends can lose strokes without a word.** `rake # x\rcomb\r` plays
  just the rake, since the comment runs to the end. With no comment, it's refused.
- **An ignored SIGQUIT isn't quite ignored.** After `trap '' QUIT`, a drawing goes on at SIGQUIT, but
  prints 2 KB of the runtime's stacks before its report.

## 2027-01-07, second review, of be822cc
One new bug, in the pace on the way back. I saw no lost print, wrong count or broken terminal. The code
hasn't changed since the review above, so its three bugs are still open, and I didn't try them again.

### What I tried
I looked where that review didn't.
- When each frame reaches the terminal, and terminals that read only 1 to 200 KB a second.
- Ways to start it: a typed recipe, closed or redirected streams, no controlling terminal, in the
  background, from a script or a loop, odd options, `stty` settings, and color and locale variables.
- Listings with a print: seven signals, ignored or not, before, during and after the save. Also a slow
  non-blocking pipe, and limits on a file's size and on open files.
- Paths through `..` and linked folders, and a print that's also the recipe or standard output.
- Eight runs at once, busy cores, a million steps, and memory over 31,000 frames and 900 suspensions.
- What the prints look like, after up to 20,000 steps and on large baths.

### Bugs
**1. On the way back, a frame that took long to work out is replaced almost at once.**
- Input: `tmp/main -s 1` on a full-color terminal of 200 by 50. I read a pseudo-terminal as fast as it
  was written, and noted when each frame's caption arrived.
- Right: every frame stays for at least 25 ms. NOTES.md says "`--fps` is a limit. Each frame gets at
  least its time", and rule 2 says that I see every frame each way.
- Seen: going backwards, frame 495 stays for about 75 ms, and then frame 494 for under 1 ms. Frame 790
  also gets under 1 ms, and frame 164 about 8 ms. It was the same in three runs of three. They're all
  sent, but a 60 Hz screen would seldom show 494 or 790. At 120 by 40, frame 494 got 0.7 ms.
- A lower `--fps` doesn't prevent it. With `-s 1 -n 100 --fps 10 --columns 1000 --rows 1000` in a
  window of 80 by 24, frames 72, 52, 16 and 8 each got under 2 ms of their 100 on the way back.

### For the owner to decide
I saw each of these. They're small or look deliberate, but could surprise a user.
- **README.md's command for a large print doesn't give a nonpareil.** With seed 5, that recipe ends in
  columns of small arches at 120 by 38. At 1000 by 500 it's still the starting stones, with wavy edges.
  Likewise, `clear` and `dropper at 50,50 size 30 ink dark steps 50` leave five broad rings at 80 by
  22, but one disc with a thin rim at 1000 by 500. Marks grow with the bath, and ink still moves at most
  a cell in a step. Should README.md say that a larger bath needs more steps?
- **Ctrl-C doesn't stop a shell's loop.** In `for s in 1 2 3; do tmp/main -s $s -n 5; done` under bash,
  it ends one drawing and the next begins. NOTES.md only promises exit code 130.
- **Of two stopping keys that arrive together, the later one counts.** Ctrl-C and then `q` exits with
  0, and `q` and then Ctrl-C with 130.
- **Alt is ignored.** Alt-Q quits, and Alt-Space and Alt-. pause, though NOTES.md says that other keys
  do nothing. A terminal sends them as Esc and then the key.
- **It always draws in UTF-8,** even under `LC_ALL=C`, or NO_COLOR with a Latin-1 locale. README.md
  doesn't say that the terminal needs it.
- **A drawing that's started with `&` can't wait for `fg` if its input is redirected.** With
  `--recipe - < r.txt &` it says that there's no terminal, and exits with 1. With a plain `&` it waits.
- **Two messages are puzzling.** `--print no/../a.png`, with no folder `no`, is rightly refused, but
  first says `Limits: denied a read of "no/../.", which package.stet doesn't list`. And `--help` says
  that `--recipe` takes "- for standard input or output".
