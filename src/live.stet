// A live run: several starts of the services, each followed by its cleanup.
import tasks
import ./failures { NotReady }
import ./launches { Launched, Launches }
import ./leftovers { CleanupError, Leftovers }
import ./orphans
import ./plan { Plan }
import ./readiness { Timing }
import ./signals
import ./start { Measurement }

pub type StartCount = Int where it >= 1

// Returns none if a start or its cleanup failed, which it explains. It also does so after a fatal
// signal, and then the program ends by that signal once main returns.
pub fn measure(services: Plan, count: StartCount, timing: Timing) -> List<Measurement>? {
  // A signal cancels the start, which then needs long enough to stop its services.
  (measured, received) = signals.until_fatal(leftovers.longest_cleanup * 2, () => {
    measure_or_explain(services, count, timing)
  })

  signal = received else return measured
  Signals.exit_with_signal(signal)
  none
}

fn measure_or_explain(services: Plan, count: StartCount, timing: Timing) -> List<Measurement>? {
  some(measure_starts(services, count, timing)) catch e {
    match e {
      NotReady(failure) => if not tasks.is_canceled() { failure.explain() }
      CleanupError(cause) => Log.line("whylate: {cause}")
      tasks.StopReport(cause) => if not tasks.is_canceled() {
        Log.line("whylate: the start was abandoned: {cause.reason}")
      }
    }

    none
  }
}

pub fn measure_starts(services: Plan, count: StartCount, timing: Timing) -> List<Measurement> {
  claim if succeeds { result.size == count }

  // Each start counts once.
  claim if succeeds {
    measure_and_clean_up never failed
      and measure_and_clean_up.calls.size == result.size
      and every at, times in result { measure_and_clean_up.calls[at].result == times }
  }

  strays = Leftovers.track()
  var starts = List<Measurement>()
  for number in 1..=count {
    if Terminal.is_terminal(:error) { Log.line("start {number} of {count}") }
    starts.push(orphans.while_reaping(() => measure_and_clean_up(services, timing, number, strays)))
  }

  starts
}

pub fn measure_and_clean_up(
  services: Plan,
  timing: Timing,
  number: Int,
  strays: Leftovers,
) -> Measurement {
  // However the start ends, the cleanup follows it.
  claim Leftovers.stop_all called
  claim before start.measure(_, _, _) { not Leftovers.stop_all called }
  claim if succeeds {
    Leftovers.stop_all returned _ and any start.measure(measured, _, _) returned times {
      measured == services and times == result
    }
  }

  with Launched = Launches() {
    // The start is isolated so that even a panic in it leaves nothing running.
    measurement = tasks.isolated(() => start.measure(services, timing, number)) catch e {
      strays.stop_all() catch also { Log.line("whylate: {also}") }
      fail e
    }

    strays.stop_all()
    measurement
  }
}
