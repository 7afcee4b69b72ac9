// Plays a reel on the terminal. No frame is ever skipped: if the terminal is slow, the reel is too.
import sockets { SignalQueue }
import tasks
import terminal { Screen }
import ./binomial { known_minimum, slot_count }
import ./keys { Command, Keyboard }
import ./palette { Palette }
import ./picture { Picture }
import ./printer { Print }
import ./reel { Reel }
import ./schedule { Direction }
import ./sender { Backlog, Canceled, Sender, Update, most_unsent }
import ./status

// Ctrl-C interrupts a run. A fatal signal or the terminal's going cuts it off.
pub type Ending = finished | quit | interrupted | cut_off | suspended

// How long the first and last pictures stay, unless it's playing without pauses.
const rest_at_ends = 700ms

// Looking for a key takes a wait, which is too slow to do after every step of a run with no
// pauses.
const key_check = 40ms

// On a busy machine, the shortest wait can run out before it has read a key. This is for a look
// that the next one can't make up for.
const careful_look = 5ms

// While it's stepping, it goes on to the next frame and then pauses.
type Pace = playing | paused | stepping

// What's left to do about a command, once it has changed the player.
type Reaction = go_on | redraw | end(Ending)

// What a player needs, besides the reel and the print, to go on from where one was suspended.
pub type Bookmark { keyboard: Keyboard, pace: Pace }

pub fn Bookmark.new() -> Bookmark { Bookmark { keyboard: Keyboard.new(), pace: :playing } }

type Player {
  palette: Palette?,
  sender: Sender,
  keyboard: Keyboard,
  stops: read SignalQueue,
  keys_read_at: MonotonicTime,
  pace: Pace,
  window: (Int, Int)? = none,  // the size that was last drawn for

  // It only gets ahead of the terminal by as many frames as went by between the last two looks for
  // a key. So on a slow terminal, a key doesn't have to wait for a long backlog.
  backlog: Backlog = 0,
  frames_since_keys: Size = 0,
}

// With no `frame_time`, it plays without pauses.
pub fn play(
  edit reel: Reel,
  edit print: Print,
  edit bookmark: Bookmark,
  screen: Screen,
  stops: SignalQueue,
  take sender: Sender,
  palette: Palette?,
  frame_time: Duration?,
) -> Ending {
  proved require sender.unsent == 0

  Bookmark { keyboard, pace } = bookmark
  var player = Player { palette, sender, keyboard, stops, keys_read_at: Clock.monotonic(), pace }

  ending = player.play_to_ending(edit reel, edit print, screen, frame_time) catch Canceled(_) {
    Ending.cut_off
  }

  bookmark = Bookmark { keyboard: player.keyboard, pace: player.pace }
  ending
}

fn Player.play_to_ending(
  edit self,
  edit reel: Reel,
  edit print: Print,
  screen: Screen,
  frame_time: Duration?,
) -> Ending {
  proved require @sender.unsent <= most_unsent

  // It has only finished if the reel has, and all that it drew has been written.
  claim if succeeds { @sender.unsent == 0 }
  claim if succeeds and result is :finished {
    reel.shown() == 2 * (reel.schedule.last_frame + 1)
      and reel.schedule.steps_taken == known_minimum(reel.schedule.last_frame + 1, slot_count)
  }

  ending = @show_frames(edit reel, edit print, screen, frame_time)
  @sender.flush()
  if ending is not :finished { return ending }

  // There's nothing left to stop here, but a late Ctrl-C still has to stop a shell's loop.
  @listen(screen, 0s)
  if @urgent_ending() is some(:interrupted) { :interrupted } else { :finished }
}

// The last pictures may still be unwritten when this returns.
fn Player.show_frames(
  edit self,
  edit reel: Reel,
  edit print: Print,
  screen: Screen,
  frame_time: Duration?,
) -> Ending {
  proved require @sender.unsent <= most_unsent

  // Each frame is drawn before the reel moves on, and with the direction that the reel gave.
  claim before Reel.next(_) {
    after Reel.next returned some(_) { Player.draw returned _ }
  }

  claim before Player.get_ready(_) {
    after Reel.next returned some(_) { Player.draw returned _ }
  }

  claim before Player.draw(_, _, direction) {
    Reel.next never called or (last Reel.next returned some(latest) and latest == direction)
  }

  // Nor does it leave one undrawn for the next player, after a suspension.
  claim if succeeds {
    after Reel.next returned some(_) { Player.draw returned _ }
  }

  // Nothing is drawn from a frame that's only on the way to the next.
  claim before Player.draw(_, shown, direction) { shown.still_showing() == direction }
  claim before Player.draw(_) {
    after Player.get_ready returned _ { Reel.next returned some(_) }
  }

  // It never leaves the reel to take steps on its own, when no key or signal could get through.
  claim before Reel.next(asked) { asked.schedule.is_ready() }

  // An owed print is made when the last frame is the next to be shown, and never sooner, however
  // the spell ends.
  spec last = old reel.schedule.last_frame
  spec was_owed = (old print) is :owed(_) and (old reel).shown() <= last
  claim if was_owed { (print is :owed(_)) == (reel.shown() <= last) }
  claim before Player.draw(_, shown) {
    if was_owed and shown.shown() > last { Print.make returned _ }
  }

  claim if succeeds and result is :finished {
    reel.shown() == 2 * (reel.schedule.last_frame + 1)
      and reel.schedule.steps_taken == known_minimum(reel.schedule.last_frame + 1, slot_count)
  }

  // After a suspension, the frame that was on the screen comes back for its whole time.
  if reel.still_showing() is some(direction) { @show(reel, direction, screen) }

  loop {
    invariant if was_owed {
      (print is :owed(_)) == (reel.shown() <= last) and (print is :owed(_) or Print.make returned _)
    }

    early = if print is :owed(_) and reel.is_last_frame_next() {
      @move_on_and_save(edit reel, edit print, screen, frame_time)
    } else {
      @move_on(edit reel, screen, frame_time)
    }

    if early is some(ending) { return ending }
    direction = reel.next() else return :finished
    @show(reel, direction, screen)
  }
}

// This is the only place where a drawing saves its print. It moves on to the last frame, and saves
// that before it's shown, once the screen has caught up and no command stops or pauses the run.
// Otherwise it returns why the frame won't be shown, and the print is still owed.
fn Player.move_on_and_save(
  edit self,
  edit reel: Reel,
  edit print: Print,
  screen: Screen,
  frame_time: Duration?,
) -> Ending? {
  proved require @sender.unsent <= most_unsent and reel.is_last_frame_next()
  claim if succeeds { @sender.unsent <= most_unsent and result != :finished }

  // The print is of the last frame.
  spec last = old reel.schedule.last_frame
  claim before printer.contents_for(printed, grid) {
    printed.is_last_frame(grid) and printed.shown() >= last
  }

  claim before Print.make(_, contents) {
    last printer.contents_for returned made and made == contents
  }

  // The save only begins once every earlier picture has been written, and a look at the keys and
  // the signals after that has found nothing to stop it.
  claim before Print.make(_) {
    Sender.flush returned _ and after Sender.send returned _ { Sender.flush returned _ }
  }

  claim before Print.make(_) {
    after Sender.flush returned _ { Keyboard.listen returned _ }
      and after printer.contents_for returned _ { Keyboard.listen returned _ }
      and after Keyboard.listen returned _ { last Keyboard.next_urgent_command returned none }
  }

  // The next step overwrites the frame that's on the screen, so this is the last chance for its
  // caption to show a pause.
  if reel.still_showing() is not none { @catch_up(screen) }
  if @move_on(edit reel, screen, frame_time) is some(early) { return early }

  // Making the file takes a while, so the look that decides comes after that.
  contents = printer.contents_for(reel, reel.grids.current)
  @catch_up(screen)
  if (@sit_out_pause(screen) else @urgent_ending()) is some(early) { return early }

  print.make(contents)
  none
}

// Waits until every picture has been written, and takes in any keys and signals that have come.
fn Player.catch_up(edit self, screen: Screen) {
  claim if succeeds { @sender.unsent == 0 }

  @sender.flush()

  // A signal is only noticed in a wait, and a key that's already there is read without one.
  _ = tasks.sleep(careful_look)
  @listen(screen, careful_look)
}

// Handles keys until it's free to go on, or returns why it won't. The frame on the screen is no
// longer in the working grid, so a command that would draw it waits for the next.
fn Player.sit_out_pause(edit self, screen: Screen) -> Ending? {
  claim result != :finished and Player.draw never called

  while @pace is not :stepping {
    if @pace is :paused and not @keyboard.has_commands() {
      @listen(screen, forever)
    } else {
      @check_keys(screen)
    }

    if @keyboard.next_command() is some(command) {
      match @obey(command) {
        :go_on => break
        :redraw => {}
        :end(early) => return early
      }
    } else if @pace is :playing {
      break
    }
  }

  none
}

// Leaves any frame on the screen for its time, and then gets the next one ready. Returns why there
// won't be another, if there won't.
fn Player.move_on(edit self, edit reel: Reel, screen: Screen, frame_time: Duration?) -> Ending? {
  proved require @sender.unsent <= most_unsent
  claim if succeeds { @sender.unsent <= most_unsent and result != :finished }

  if reel.still_showing() is some(direction) {
    // Its time only starts once it's been written, however long that and its steps took.
    if frame_time is not none { @sender.flush() }
    until = Clock.monotonic() + time_to_show(reel, frame_time)
    if @wait(reel, direction, screen, until) is some(early) { return early }
  }

  @get_ready(edit reel, screen)
}

// Makes the moves that come before the next frame, or returns why there won't be one. On the way
// back, they can be many seconds' work. The frame on the screen is no longer in the working grid,
// so a command that would draw it waits for the next.
fn Player.get_ready(edit self, edit reel: Reel, screen: Screen) -> Ending? {
  proved require @sender.unsent <= most_unsent
  claim if succeeds { @sender.unsent <= most_unsent }
  claim if succeeds {
    result != :finished and (result is none) == reel.schedule.is_ready()
  }

  // It shows no frame, and checks for keys before every move.
  claim reel.shown() == (old reel).shown() and Reel.next never called
  claim before Reel.move_toward_next(_) {
    Reel.move_toward_next.calls.size < Player.check_keys.calls.size
  }

  while not reel.schedule.is_ready() {
    @check_keys(screen)
    if @urgent_ending() is some(early) { return early }
    reel.move_toward_next()
  }

  none
}

fn time_to_show(reel: Reel, frame_time: Duration?) -> Duration {
  usual = frame_time else return 0s
  is_an_end = reel.frame_number() == 0 or reel.frame_number() == reel.schedule.last_frame
  if is_an_end { max(usual, rest_at_ends) } else { usual }
}

// Draws a frame that has just come up, which is as far as the key for one frame goes.
fn Player.show(edit self, reel: Reel, direction: Direction, screen: Screen) {
  proved require @sender.unsent <= most_unsent
  claim if succeeds { @sender.unsent <= most_unsent }

  if @pace is :stepping { @pace = :paused }
  @draw(reel, direction, screen)
}

fn Player.draw(edit self, reel: Reel, direction: Direction, screen: Screen) {
  proved require @sender.unsent <= most_unsent
  claim if succeeds { @sender.unsent <= most_unsent }

  // It sends one picture, of the reel's working frame, with that frame's caption.
  claim if succeeds { Sender.send.calls.size == 1 }
  claim before Picture.of(grid) { grid == reel.working() }
  claim before status.lines(shown, way) { shown.schedule == reel.schedule and way == direction }
  claim before Sender.send(_, picture, update) {
    last Picture.of returned made
      and made == picture
      and (update.status == "" or (last status.lines returned lines and lines == update.status))
  }

  (columns, rows) = screen.size()
  shape = reel.shape()

  // The bath can't change size in the middle of a run, so a smaller window shows part of it.
  has_status = rows > status.rows
  bath_rows = min(shape.rows, if has_status { rows - status.rows } else { rows })
  bath_columns = min(shape.columns, columns)

  clears = @window != (columns, rows)
  @window = (columns, rows)
  picture = Picture.of(reel.working(), reel.grids.bands(), @palette, bath_columns, bath_rows)
  lines = if has_status {
    status.lines(reel, direction, @pace is :paused, bath_rows, bath_columns, columns)
  } else {
    ""
  }

  @sender.send(picture, Update { clears, status: lines }, @backlog)
}

// Handles keys until it's time for the next frame, or returns why there won't be one.
fn Player.wait(
  edit self,
  reel: Reel,
  direction: Direction,
  screen: Screen,
  until: MonotonicTime,
) -> Ending? {
  proved require @sender.unsent <= most_unsent
  claim if succeeds { @sender.unsent <= most_unsent }
  claim if succeeds { result != :finished }

  loop {
    if @keyboard.has_commands() {
      @check_keys(screen)
    } else {
      now = Clock.monotonic()
      if @pace is :playing and now >= until and now < @keys_read_at + key_check {
        @frames_since_keys += 1
        return none
      }

      @listen(screen, if @pace is :paused { forever } else { until - now })
    }

    some(command) = @keyboard.next_command() else {
      if @pace is :playing and Clock.monotonic() >= until { return none }
      continue
    }

    match @obey(command) {
      :go_on => return none
      :redraw => @draw(reel, direction, screen)
      :end(early) => return early
    }
  }
}

fn Player.obey(edit self, command: Command) -> Reaction {
  claim (result is :end(_)) == command.is_urgent and result != :end(:finished)

  match command {
    :quit => :end(:quit)
    :interrupt => :end(:interrupted)
    :cut_off => :end(:cut_off)
    :suspend => :end(:suspended)
    :step => {
      @pace = :stepping
      :go_on
    }
    :pause => {
      @pace = if @pace is :paused { :playing } else { :paused }
      if @pace is :playing { :go_on } else { :redraw }
    }
    :redraw => {
      @window = none
      :redraw
    }
  }
}

// Obeys the next command only if it's one that can't wait for a frame.
fn Player.urgent_ending(edit self) -> Ending? {
  claim (result is none) == (last Keyboard.next_urgent_command returned none)

  command = try @keyboard.next_urgent_command()
  :end(ending) = @obey(command) else never
  ending
}

// Reads what's been typed, unless it did that only a moment ago.
fn Player.check_keys(edit self, screen: Screen) {
  if Clock.monotonic() >= @keys_read_at + key_check { @listen(screen, 0s) }
}

fn Player.listen(edit self, screen: Screen, patience: Duration) {
  @keys_read_at = Clock.monotonic()
  @backlog = min(replace(edit @frames_since_keys, 0), most_unsent)
  @keyboard.listen(screen, @stops, patience)
}
