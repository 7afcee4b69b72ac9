// A simulated step takes no time, so the player would never be late. These tests give it a clock
// that moves on whenever it's read.
import sim
import sockets { FakeSignals }
import system { FakeDisk, FakeStdin, FakeStdout }
import tasks
import unix { FakeTerminal }
import ./bath { Shape }
import ./helpers { seeded }
import ./pattern { Pattern }
import ./report { Tally }
import ./sender { Notice, Notices, Pictures, Receipt, Receipts, Shelf }
import ./signals
import ./stirrer { Bands }

const tick = 5ms

locked type BusyClock { time: MonotonicTime }

BusyClock is Clock {
  fn now(self) -> Moment { panic("the player doesn't need the date") }

  fn monotonic(edit self) -> MonotonicTime {
    @time += tick
    @time
  }

  fn monotonic_micros(self) -> Int { panic("the player doesn't use it") }
}

with Stdout = FakeStdout.new(), Terminal = FakeTerminal.new(), Signals = FakeSignals.new()
with Fs, Disk, FileInfo, FileControl = FakeDisk.new()

// Plays a run of the smallest bath, and returns how it ended and how far it got. After a suspension
// it goes on, if there's a `time_away`.
fn play_run(steps: Int, frame_time: Duration?, time_away: Duration?) -> (Ending, Tally) {
  // Otherwise a simulated read would outlast the shortest wait for a key.
  sim.set_max_delay(0s)

  shape = Shape { columns: 1, rows: 1 }
  (outcome, _) = sockets.receive_signals([:tstp], stops => terminal.full_screen(1s, screen => {
    with Pictures = Shelf.new(),
        Notices = sender.new_queue<Notice>(),
        Receipts = sender.new_queue<Receipt>() {
      sender.with_sender(none, (take to_terminal) => {
        var reel = Reel.new(Pattern.sprinkled(shape, 1), seeded(1), steps, Bands { shape, rows: 1 })
        var print = Print.unwanted, bookmark = Bookmark.new()
        loop {
          ending =
            play(edit reel, edit print, edit bookmark, screen, stops, to_terminal, none, frame_time)
          if ending is not :suspended { return (ending, Tally.of(reel)) }
          _ = tasks.sleep(time_away else return (ending, Tally.of(reel)))
        }
      })
    }
  }))

  outcome
}

fn play_busily(steps: Int) -> (Ending, Tally) {
  with Clock = BusyClock { time: Clock.monotonic() } { play_run(steps, none, none) }
}

fn play_with_typed(typed: Str) -> (Ending, Tally) {
  with Stdin = FakeStdin { input: copy typed.bytes, stays_open: true } { play_busily(200) }
}

test "Ctrl-C isn't held up by a turn of the mouse wheel, which types arrows" {
  alone = play_with_typed("\x03")
  expect alone.0 is :interrupted and alone.1.frame < 10
  expect play_with_typed("{"\x1b[B".repeat(30)}\x03") == alone
}

table OtherKey | typed: Str {
  letter       | "x"
  accent       | "é"
  escape       | "\x1b"
  arrow        | "\x1b[A"
  f2           | "\x1bOQ"
  ctrl_l       | "\x0c"
  space        | " "
  period       | "."
}

test "a key that stops the run is acted on as soon, whatever was typed before it" (
  before: List<OtherKey>,
) {
  set_time_limit(120s)
  (stop, ending) = each(("q", Ending.quit), ("\x03", Ending.interrupted))
  (_, tally) = play_with_typed(stop)
  expect play_with_typed(before.map(key => key.typed).join("") + stop) == (ending, tally)
}

// Only a look for keys takes simulated time, so each of these times falls in the next look.
test "q or SIGTSTP is noticed within a few steps, even in the middle of a long stretch" {
  is_signal = each(false, true)
  var steps_before = 0, time = 0ms
  loop {
    (ending, tally) = with Stdin = FakeStdin { input: [], stays_open: true },
        Stdout = FakeStdout.new() {
      if is_signal { Signals.after(time, :tstp) } else { Stdin.after(time, "q") }
      outcome = play_busily(100)

      // The report is of the frame that's on the screen.
      screen = Stdout.out.utf8_lossy()
      (_, caption) = screen.cut_last('K')
      expect caption is some(text) and text.contains(" {outcome.1.frame}/100 ")
      outcome
    }

    expect tally.steps_taken - steps_before <= key_check.ms() / tick.ms()
    if ending is :finished { break }
    expect ending == if is_signal { Ending.suspended } else { Ending.quit }
    (steps_before, time) = (tally.steps_taken, time + 1ms)
  }
}

test "a fatal signal is noticed within a few steps too"
    with Stdin = FakeStdin { input: [], stays_open: true } {
  var steps_before = 0, time = 0ms
  loop {
    Signals.after(time, :usr1)
    (ending, tally) = signals.until_fatal(_ => play_busily(100))
    expect tally.steps_taken - steps_before <= key_check.ms() / tick.ms()
    if ending is :finished { break }
    expect ending is :cut_off and Signals.exit_signal == :usr1
    (steps_before, time) = (tally.steps_taken, time + 1ms)
  }
}

type Delay = Int where 0 <= it <= 100

// A machine on which each look at the clock, and so each step, takes `step_ms`, and the terminal
// takes each of `write_ms` in turn for a picture.
locked type SlowMachine {
  step_ms: Delay,
  write_ms: List<Delay>,
  time: MonotonicTime,
  lag: Duration = 0s,
  pictures: List<Written> = [],
}

data Written { frame: Text, begun: MonotonicTime, ended: MonotonicTime }

SlowMachine is Clock {
  forward now, monotonic_micros

  fn monotonic(edit self) -> MonotonicTime {
    @lag += Duration.from_ms(@step_ms)
    @time = Clock.monotonic() + @lag
    @time
  }
}

SlowMachine is Stdout {
  fn write(edit self, _data: [u8]) {}

  fn flush(edit self) -> Stdout.flush { :done }

  fn write_unbuffered(edit self, data: [u8], _more_ms: Int) -> Stdout.write_unbuffered {
    if data.cut_bytes("\x1b[K").1 is some(caption) {
      (begun, delay) = (@time, Duration.from_ms(@write_ms.get(@pictures.size) else 0))
      @lag += delay
      @time += delay
      @pictures.push(Written { frame: caption.cut('/').0.utf8_lossy(), begun, ended: @time })
    }

    :done
  }
}

type FrameTime = Int where 1 <= it <= 100
type Instant = Int where 0 <= it <= 3000

test "each frame stays for its time once it's written, however slow the steps and the terminal are" (
  frame_ms: FrameTime,
  step_ms: Delay,
  write_ms: List<Delay>,
  suspensions_ms: List<Instant>,
)
    with Stdin = FakeStdin { input: [], stays_open: true },
      Clock, Stdout = SlowMachine { step_ms, write_ms, time: Clock.monotonic() } {
  set_time_limit(120s)
  frame_time = Duration.from_ms(frame_ms)
  for ms in suspensions_ms { Signals.after(Duration.from_ms(ms), :tstp) }
  expect play_run(20, frame_time, 200ms).0 is :finished

  // A frame that's drawn again after a suspension is timed from then.
  var changes = 0
  for i in 1..Stdout.pictures.size {
    (before, after) = (Stdout.pictures[i - 1], Stdout.pictures[i])
    if after.frame == before.frame { continue }
    expect after.begun - before.ended >= frame_time
    changes += 1
  }

  expect changes == 41
}
