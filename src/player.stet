// Plays a reel on the terminal. No frame is ever skipped: if the terminal is slow, the reel is too.
import io
import tasks
import terminal { Screen }
import ./painter { Painter }
import ./palette { Palette }
import ./picture { Picture }
import ./reel { Reel }
import ./schedule { Direction }
import ./status

pub type Ending = finished | quit | interrupted

// How long the first and last pictures stay, unless it's playing without pauses.
const rest_at_ends = 700ms

// Looking for a key takes a wait, which is too slow to do after every frame of a run with no
// pauses.
const key_check = 40ms
const shortest_wait = 1ms

const ctrl_c = 3
const ctrl_l = 12
const ctrl_z = 26

// A terminal that knows these shows the bytes between them all at once.
const begin_frame = "\x1b[?2026h\x1b[?25l"
const end_frame = "\x1b[?2026l"
const clear_screen = "\x1b[2J"

type Player {
  palette: Palette?,
  painter: Painter,
  keys_read_at: MonotonicTime,
  is_paused: Bool = false,
  window: (Int, Int)? = none,  // the size that was last drawn for
  output: List<u8> = [],
}

// With no `frame_time`, it plays without pauses.
pub fn play(edit reel: Reel, screen: Screen, palette: Palette?, frame_time: Duration?) -> Ending {
  var player = Player { palette, painter: Painter.new(palette), keys_read_at: Clock.monotonic() }
  loop {
    started = Clock.monotonic()
    direction = reel.next() else return :finished
    until = started + time_to_show(reel, frame_time)
    ending = {
      player.draw(reel, direction, screen)
      player.wait(reel, direction, screen, until)
    } catch io.Error { reason: :canceled, .. } {
      Ending.interrupted
    }

    if ending is some(early) { return early }
  }
}

fn time_to_show(reel: Reel, frame_time: Duration?) -> Duration {
  usual = frame_time else return 0s
  is_an_end = reel.frame_number() == 0 or reel.frame_number() == reel.schedule.last_frame
  if is_an_end { max(usual, rest_at_ends) } else { usual }
}

fn Player.draw(edit self, reel: Reel, direction: Direction, screen: Screen) {
  (columns, rows) = screen.size()
  shape = reel.start.shape

  // The bath can't change size in the middle of a run, so a smaller window shows part of it.
  has_status = rows > status.rows
  bath_rows = min(shape.rows, if has_status { rows - status.rows } else { rows })
  bath_columns = min(shape.columns, columns)

  @output.clear()
  @output.extend(begin_frame)
  if @window != (columns, rows) {
    @window = (columns, rows)
    @output.extend(clear_screen)
    @painter.reset(bath_columns, bath_rows)
  }

  picture = Picture.of(reel.working(), reel.stirrer.bands, @palette, bath_columns, bath_rows)
  @painter.paint(picture, edit @output)
  if has_status {
    @output.extend("\x1b[{bath_rows + 1}H{status.timeline(reel.schedule, bath_columns)}")
    @output.extend(
      "\x1b[{bath_rows + 2}H\x1b[K{status.caption(reel, direction, @is_paused, columns)}"
    )
  }

  @output.extend(end_frame)
  io.write_stdout(@output)
}

// Handles keys until it's time for the next frame, or returns why there won't be one.
fn Player.wait(
  edit self,
  reel: Reel,
  direction: Direction,
  screen: Screen,
  until: MonotonicTime,
) -> Ending? {
  loop {
    now = Clock.monotonic()
    if not @is_paused and now >= until and now < @keys_read_at + key_check { return none }

    @keys_read_at = now
    patience = if @is_paused { forever } else { max(until - now, shortest_wait) }
    (input, was_disturbed) = next_input(screen, patience)
    if was_disturbed { @redraw(reel, direction, screen) }

    match input {
      :key('q' | 'Q') => return :quit
      :key(player.ctrl_c) | :stopped => return :interrupted
      :key('.') => {
        @is_paused = true
        return none
      }
      :key(' ') => {
        @is_paused = not @is_paused
        if not @is_paused { return none }
        @draw(reel, direction, screen)
      }
      :key(player.ctrl_z) => {
        screen.suspend()
        @redraw(reel, direction, screen)
      }
      :key(player.ctrl_l) => @redraw(reel, direction, screen)
      :key(_) => {}
      :nothing => if not @is_paused and not was_disturbed { return none }
    }
  }
}

fn Player.redraw(edit self, reel: Reel, direction: Direction, screen: Screen) {
  @window = none
  @draw(reel, direction, screen)
}

// It's stopped if a signal came, or the terminal has gone.
type Input = key(u8) | nothing | stopped

// Also returns whether the screen was disturbed, by a resize or by the program being stopped.
fn next_input(screen: Screen, patience: Duration) -> (Input, Bool) {
  (typed, was_disturbed) = tasks.race(
    () => tasks.limit_waits(patience, () => Stdin.read(1)),
    () => screen.wait_for_resize(),
  )

  if tasks.is_canceled() { return (:stopped, false) }
  match typed {
    :ok([key]) => (:key(key), was_disturbed)
    :timed_out | :canceled => (:nothing, was_disturbed)
    else => (:stopped, false)
  }
}
