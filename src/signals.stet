// `terminal.full_screen` only catches four signals, and any other would end or stop the program
// with the terminal still raw. This catches all that Stet can.
import codec
import io
import sockets { SignalQueue }
import tasks
import unix { Process, SignalKind }

// How long the program may run on after a fatal signal. For one that `until_fatal` catches, it's
// Stet's runtime that sets the limit, and this has to match that.
pub const time_to_stop = 5s

// A save that's under way gets what's left, after enough to put the terminal back and report.
const time_to_report = 2s
pub const time_to_save = time_to_stop - time_to_report

// These are all that `sockets.until_signal` accepts, so only they can cancel what `put_off` runs.
// With :term among them, it also holds back a closed pipe's signal.
const stop_requests: List<SignalKind> = [:term, :int, :hup, :quit, :xcpu]

pub type FatalSignals { queue: read SignalQueue }

// Runs `body`, and cancels it at a signal that would have ended the program. The program then ends
// by that signal, when main returns or after `time_to_stop`.
pub fn until_fatal<R: Owned, E>(body: fn(FatalSignals) -> R fails E) -> R {
  sockets.receive_signals(fatal_kinds(), queue => {
    fatal = FatalSignals { queue }
    result = tasks.cancel_when(() => body(fatal), () => { _ = fatal.has_come(forever) })
    _ = fatal.has_come()  // One may have come since `body` last waited.
    result
  })
}

// Runs `body`, and only then ends the program by any signal that came meanwhile. One of the
// `stop_requests` cancels `body`, waits for `time_to_stop` at most, and isn't dropped if it comes
// just as the queue closes. Any other waits for as long as `body` takes.
pub fn put_off(body: fn()) {
  (queued, request) = sockets.until_signal(stop_requests, time_to_stop, () => {
    sockets.receive_signals(fatal_kinds(), queue => {
      body()
      queue.next(wait: 0s)
    })
  })

  signal = (request else queued) else return
  Signals.exit_with_signal(signal)
  tasks.quit(signal.exit_code())
}

fn fatal_kinds() -> List<SignalKind> {
  without_ignored(SignalKind.all.filter(signal => signal.can_be_received and is_fatal(signal)))
}

fn is_fatal(signal: SignalKind) -> Bool { signal is not :chld | :cont | :tstp | :urg | :winch }

// If one has, the program will end by it.
fn FatalSignals.has_come(self, wait: Duration = 0s) -> Bool {
  signal = @queue.next(wait) else return tasks.is_canceled()
  Signals.exit_with_signal(signal)
  true
}

// Runs `body` with a queue that gets SIGCONT and SIGTSTP, which then doesn't stop the program. Nor
// does `suspend`, so call that once this has returned.
pub fn catch_stops<R: Owned, E>(body: fn(SignalQueue) -> R fails E) -> R {
  sockets.receive_signals(without_ignored([:tstp]) + [:cont], body)
}

// Whether the latest of the unread `stops` is a SIGCONT, which overrides a request to stop that
// came before it.
pub fn is_resumed(stops: SignalQueue) -> Bool {
  var latest: SignalKind? = none
  while stops.next(wait: 0s) is some(signal) { latest = signal }
  latest == :cont
}

// Stops the whole job until it's resumed, once the terminal has been put back. Returns false if
// it's to end instead. It may be in the background then, where taking the terminal would stop it
// again.
pub fn suspend(fatal: FatalSignals) -> Bool {
  if fatal.has_come() { return false }

  // It's busy if the shell has already taken the terminal, and then taking it back waits for `fg`.
  if Terminal.set_input_mode(:stopped) is :failed(reason) and reason is not :busy { fail reason }
  not fatal.has_come()
}

// Does what the terminal would have done at Ctrl-C, had it not been raw. The program ends by SIGINT
// when main returns, and the rest of its job gets one too, or a script would go on to its next
// line.
pub fn interrupt() {
  Signals.exit_with_signal(:int)

  stat = io.read("/proc/self/stat") catch _ { return }
  if foreground_group(stat, Process.pid()) is some(group) {
    _ = ProcessControl.signal_group(group, :int)
  }
}

// The group of process `pid`, if Linux's `stat` is of that process, and has the group in the
// foreground of a terminal.
fn foreground_group(stat: [u8], pid: Int) -> Int? {
  claim if result is some(group) { group > 1 }

  // The program's name comes second, in parentheses, and may have any bytes.
  if stat.cut(' ').0.to_int() != pid { return none }
  [_, _, own, _, _, foreground, ..] = (try stat.cut_last(')').1).words().list()[..] else return none
  group = try own.to_int()
  if own == foreground and group > 1 { group } else { none }
}

// Whoever started the program may have had it ignore a signal, which `receive_signals` would catch
// all the same.
fn without_ignored(signals: [SignalKind]) -> List<SignalKind> {
  ignored = ignored_bits() else return signals
  signals.filter(signal => (ignored >> (signal.number - 1)) & 1 == 0)
}

// Linux gives a bit for each signal, from 1 up. This is none if the system doesn't say.
fn ignored_bits() -> u64? {
  status = io.read("/proc/self/status") catch _ { return none }
  rest = try status.cut_bytes("\nSigIgn:\t").1
  codec.from_hex(rest.cut('\n').0)?.be64(0)
}
