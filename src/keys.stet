// Turns what's typed into commands. A key such as F2 or an arrow is several bytes, and means
// nothing here, whatever letters those are.
import sockets { SignalQueue }
import tasks
import terminal { Screen }
import extra/tui

// An urgent command goes ahead of any others that are waiting.
pub table Command | is_urgent: Bool {
  quit            | true
  interrupt       | true
  cut_off         | true
  suspend         | true
  redraw          | false
  pause           | false
  step            | false
}

table command_for(key: tui.Key, mods: tui.Mods) -> Command? {
  :char('q' | 'Q') | :plain => :quit
  :char('c')       | :ctrl  => :interrupt
  :char('z')       | :ctrl  => :suspend
  :char('l')       | :ctrl  => :redraw
  :char(' ')       | :plain => :pause
  :char('.')       | :plain => :step
  _                | _      => none
}

// No key's sequence is this long.
const longest_sequence = 256

// A terminal holds no more unread bytes than this, so one read gets all that's been typed.
const most_typed = 4096

// A wait of no time at all wouldn't read a key that's already there.
const shortest_wait = 1ms

pub type Keyboard {
  parser: tui.InputParser,
  waiting: Deque<Command>,
  unfinished_until: MonotonicTime? = none,  // when to give up on the rest of a sequence
}

pub fn Keyboard.new() -> Keyboard {
  Keyboard { parser: tui.InputParser.new(longest_sequence), waiting: Deque() }
}

pub fn Keyboard.has_commands(self) -> Bool { not @waiting.is_empty() }

pub fn Keyboard.next_command(edit self) -> Command? { @waiting.pop_front() }

pub fn Keyboard.next_urgent_command(edit self) -> Command? {
  claim if result is some(command) { command.is_urgent }

  if @waiting.first() is some(command) and command.is_urgent { @next_command() } else { none }
}

// Waits for something to happen, for no longer than `patience`. SIGTSTP counts as Ctrl-Z, and a
// resize or SIGCONT as a redraw. A fatal signal or the terminal's going cuts the run off.
pub fn Keyboard.listen(edit self, screen: Screen, stops: SignalQueue, patience: Duration) {
  limit = if @unfinished_until is some(time) {
    min(patience, time - Clock.monotonic())
  } else {
    patience
  }

  (typed, was_disturbed, stop) = tasks.race(
    () => tasks.limit_waits(max(limit, shortest_wait), () => Stdin.read(most_typed)),
    () => screen.wait_for_resize(),
    () => stops.next(),
  )

  if tasks.is_canceled() { return @add(:cut_off) }
  if stop is some(:tstp) { @add(:suspend) }
  if was_disturbed { @add(:redraw) }
  match typed {
    :ok(bytes) => {
      @parser.push(bytes)
      @decode()
    }
    :timed_out | :canceled => if @unfinished_until is some(time) and Clock.monotonic() >= time {
      @parser.flush()
      @decode()
    }
    :closed | :failed(_) | :malformed => @add(:cut_off)
  }
}

fn Keyboard.decode(edit self) {
  while @parser.next_without_alt() is some(event) {
    if event is :key(key, mods) and command_for(key, mods) is some(command) { @add(command) }
  }

  @unfinished_until = if @parser.next_timeout() is some(time) {
    Clock.monotonic() + time
  } else {
    none
  }
}

fn Keyboard.add(edit self, command: Command) {
  if command.is_urgent { @waiting.push_front(command) } else { @waiting.push_back(command) }
}
