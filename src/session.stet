// Plays a reel on the full screen, in one spell or in several with a suspension between them.
import sockets { SignalQueue }
import terminal
import ./palette { Palette }
import ./player { Bookmark, Ending }
import ./printer { Print }
import ./reel { Reel }
import ./report { Tally }
import ./sender { Notice, Notices, Pictures, Receipt, Receipts, Shelf }
import ./signals { FatalSignals, time_to_stop }

// The player runs as a task, which can't edit what it captures. So what has to outlast a spell is
// kept here, and moved out while it's in use.
type Locker { contents: (Reel, Print, Bookmark)? }

fn Locker.take_out(edit self) -> (Reel, Print, Bookmark) {
  @contents.take() else panic("each spell puts the reel back")
}

fn Locker.put_back(edit self, take reel: Reel, take print: Print, take bookmark: Bookmark) {
  @contents = (reel, print, bookmark)
}

locked port Kept = Locker { take_out, put_back }

// With no `frame_time`, it plays without pauses.
pub fn play(
  take reel: Reel,
  take print: Print,
  palette: Palette?,
  frame_time: Duration?,
  fatal: FatalSignals,
) -> (Ending, Tally, Print) {
  with Kept = Locker { contents: (reel, print, Bookmark.new()) } {
    loop {
      ((ending, tally), is_resumed) = signals.catch_stops(stops => {
        (play_spell(stops, palette, frame_time), signals.is_resumed(stops))
      })

      if ending is not :suspended { return (ending, tally, Kept.take_out().1) }
      if not is_resumed and not signals.suspend(fatal) {
        return (:cut_off, tally, Kept.take_out().1)
      }
    }
  }
}

// Has the terminal until the run ends or is to be suspended.
fn play_spell(stops: SignalQueue, palette: Palette?, frame_time: Duration?) -> (Ending, Tally) {
  ((ending, tally), received) = terminal.full_screen(time_to_stop, screen => {
    with Pictures = Shelf.new(),
        Notices = sender.new_queue<Notice>(),
        Receipts = sender.new_queue<Receipt>() {
      sender.with_sender(palette, (take to_terminal) => {
        var (reel, print, bookmark) = Kept.take_out()
        outcome = (
          player.play(
            edit reel,
            edit print,
            edit bookmark,
            screen,
            stops,
            to_terminal,
            palette,
            frame_time,
          ),
          Tally.of(reel),
        )
        Kept.put_back(reel, print, bookmark)
        outcome
      })
    }
  })

  signal = received else return (ending, tally)
  Signals.exit_with_signal(signal)
  (:cut_off, tally)
}
