// Turns a signal that would end the profiler into a cancel, so that it can stop its services first.
import codec
import io
import sockets
import tasks
import unix { SignalKind }

// SIGINT isn't here, since `until_signal` lets a second Ctrl-C cut the cleanup short.
const requests_to_stop: List<SignalKind> = [:term, :hup, :quit, :xcpu]

// These don't end a process.
const harmless: List<SignalKind> = [:chld, :cont, :tstp, :winch]

// Runs `work`, and cancels it at any fatal signal that can be caught. Returns that signal too.
// After one of the `requests_to_stop`, the work has `cleanup_time` to finish.
pub fn until_fatal<R: Owned>(cleanup_time: Duration, work: fn() -> R) -> (R, SignalKind?) {
  left_out = requests_to_stop + harmless + ignored()
  others = SignalKind.all.filter(signal => signal.can_be_received and not left_out.has(signal))
  ((outcome, other), request) = sockets.until_signal(requests_to_stop, cleanup_time, () => {
    sockets.receive_signals(others, queue => tasks.race(work, () => queue.next()))
  })

  (outcome, request else other)
}

// The signals that the profiler was started to ignore, as SIGINT is after a script's `&`.
// `receive_signals` would catch them regardless. If /proc can't say, catching all is the safe side.
fn ignored() -> List<SignalKind> {
  status = io.read("/proc/self/status") catch _ { return [] }
  field = status.split('\n').first_where(line => line.starts_with("SigIgn:")) else return []
  mask = codec.from_hex(field["SigIgn:".size..].trim())?.be64(0) else return []
  SignalKind.all.filter(signal => ((mask >> (signal.number - 1)) & 1) == 1)
}
