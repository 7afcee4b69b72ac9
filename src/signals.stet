// `terminal.full_screen` only catches four signals, and any other would end the program with the
// terminal still raw. This catches all that Stet can.
import codec
import io
import sockets
import tasks
import unix { SignalKind }

// Runs `body`, and cancels it at a signal that would have ended the program. The program then ends
// by that signal, when main returns or after five seconds.
pub fn until_fatal<R: Owned, E>(body: fn() -> R fails E) -> R {
  fatal = SignalKind.all.filter(signal => signal.can_be_received and is_fatal(signal))
  sockets.receive_signals(without_ignored(fatal), received => {
    result = tasks.cancel_when(body, () => exit_by(received.next()))
    exit_by(received.next(wait: 0s))  // One may have come since `body` last waited.
    result
  })
}

fn is_fatal(signal: SignalKind) -> Bool { signal is not :chld | :cont | :tstp | :urg | :winch }

fn exit_by(signal: SignalKind?) {
  if signal is some(kind) { Signals.exit_with_signal(kind) }
}

// Whoever started the program may have had it ignore a signal, which `receive_signals` would catch
// all the same.
fn without_ignored(signals: [SignalKind]) -> List<SignalKind> {
  ignored = ignored_bits() else return signals
  signals.filter(signal => (ignored >> (signal.number - 1)) & 1 == 0)
}

// Linux gives a bit for each signal, from 1 up. This is none if the system doesn't say.
fn ignored_bits() -> u64? {
  status = io.read("/proc/self/status") catch _ { return none }
  rest = try status.cut_bytes("\nSigIgn:\t").1
  codec.from_hex(rest.cut('\n').0)?.be64(0)
}
