// A simulated step takes no time, so the player would never be late. These tests give it a clock
// that moves on whenever it's read.
import sim
import sockets { FakeSignals }
import system { FakeDisk, FakeStdin, FakeStdout }
import unix { FakeTerminal }
import ./bath { Shape }
import ./helpers { seeded }
import ./pattern { Pattern }
import ./report { Tally }
import ./sender { Notice, Notices, Pictures, Receipt, Receipts, Shelf }
import ./signals
import ./stirrer { Bands }

const tick = 5ms

shared type BusyClock { time: MonotonicTime }

BusyClock is Clock {
  fn now(self) -> Moment { panic("the player doesn't need the date") }

  fn monotonic(edit self) -> MonotonicTime {
    @time += tick
    @time
  }

  fn monotonic_micros(self) -> Int { panic("the player doesn't use it") }
}

with Stdout = FakeStdout.new(), Terminal = FakeTerminal.new(), Signals = FakeSignals.new()
with Fs, Disk, FileInfo, FileControl = FakeDisk.new()

// Plays a run of the smallest bath without pauses, and returns how it ended and how far it got.
fn play_busily(steps: Int) -> (Ending, Tally) {
  // Otherwise a simulated read would outlast the shortest wait for a key.
  sim.set_max_delay(0s)

  (shape, start) = (Shape { columns: 1, rows: 1 }, Clock.monotonic())
  (outcome, _) = sockets.receive_signals([:tstp], stops => terminal.full_screen(1s, screen => {
    with Pictures = Shelf.new(),
        Notices = sender.new_queue<Notice>(),
        Receipts = sender.new_queue<Receipt>() {
      sender.with_sender(none, (take to_terminal) => {
        var reel = Reel.new(Pattern.sprinkled(shape, 1), seeded(1), steps, Bands { shape, rows: 1 })
        with Clock = BusyClock { time: start } {
          var print = Print.unwanted, bookmark = Bookmark.new()
          (
            play(edit reel, edit print, edit bookmark, screen, stops, to_terminal, none, none),
            Tally.of(reel),
          )
        }
      })
    }
  }))

  outcome
}

fn play_with_typed(typed: Str) -> (Ending, Tally) {
  with Stdin = FakeStdin { input: copy typed.bytes, stays_open: true } { play_busily(200) }
}

test "Ctrl-C isn't held up by a turn of the mouse wheel, which types arrows" {
  alone = play_with_typed("\x03")
  expect alone.0 is :interrupted and alone.1.frame < 10
  expect play_with_typed("{"\x1b[B".repeat(30)}\x03") == alone
}

table OtherKey | typed: Str {
  letter       | "x"
  accent       | "é"
  escape       | "\x1b"
  arrow        | "\x1b[A"
  f2           | "\x1bOQ"
  ctrl_l       | "\x0c"
  space        | " "
  period       | "."
}

test "a key that stops the run is acted on as soon, whatever was typed before it" (
  before: List<OtherKey>,
) {
  set_time_limit(120s)
  (stop, ending) = each(("q", Ending.quit), ("\x03", Ending.interrupted))
  (_, tally) = play_with_typed(stop)
  expect play_with_typed(before.map(key => key.typed).join("") + stop) == (ending, tally)
}

// Only a look for keys takes simulated time, so each of these times falls in the next look.
test "q or SIGTSTP is noticed within a few steps, even in the middle of a long stretch" {
  is_signal = each(false, true)
  var steps_before = 0, time = 0ms
  loop {
    (ending, tally) = with Stdin = FakeStdin { input: [], stays_open: true },
        Stdout = FakeStdout.new() {
      if is_signal { Signals.after(time, :tstp) } else { Stdin.after(time, "q") }
      outcome = play_busily(100)

      // The report is of the frame that's on the screen.
      screen = Stdout.out.utf8_lossy()
      (_, caption) = screen.cut_last('K')
      expect caption is some(text) and text.contains(" {outcome.1.frame}/100 ")
      outcome
    }

    expect tally.steps_taken - steps_before <= key_check.ms() / tick.ms()
    if ending is :finished { break }
    expect ending == if is_signal { Ending.suspended } else { Ending.quit }
    (steps_before, time) = (tally.steps_taken, time + 1ms)
  }
}

test "a fatal signal is noticed within a few steps too"
    with Stdin = FakeStdin { input: [], stays_open: true } {
  var steps_before = 0, time = 0ms
  loop {
    Signals.after(time, :usr1)
    (ending, tally) = signals.until_fatal(_ => play_busily(100))
    expect tally.steps_taken - steps_before <= key_check.ms() / tick.ms()
    if ending is :finished { break }
    expect ending is :interrupted and Signals.exit_signal == :usr1
    (steps_before, time) = (tally.steps_taken, time + 1ms)
  }
}
