// While `reset` or the services run, the profiler keeps noting that it's running too. The gaps
// between those beats show whether it was held up, and how much time counts toward a timeout.
import tasks
import ./holdups { HoldUpDetector }
import ./stopwatch { Stopwatch }
import ./warnings { Warned }

const idle_beat_interval = 50ms

// Call `beat` in work that's done for each service, since a round of that can keep the idle beats
// waiting.
pub shared port Heartbeat = Beats { restart, beat, was_held_up, read_timeout_clock }

// These two read different clocks because of a suspended machine. That's a hold-up, so the
// detector's clock goes on. But the services are suspended too, so the timeouts' clock stops.
pub type Beats { detector: HoldUpDetector, timeout_clock: Stopwatch }

pub fn Beats.new() -> Beats {
  Beats { detector: HoldUpDetector.start(), timeout_clock: Stopwatch.start() }
}

fn Beats.restart(edit self) { self = Beats() }

fn Beats.beat(edit self) {
  @detector.update()
  @timeout_clock.update()
}

fn Beats.was_held_up(self) -> Bool { @detector.was_held_up }

// The difference between two readings is how much of a timeout was used up between them.
fn Beats.read_timeout_clock(edit self) -> Duration {
  @beat()
  @timeout_clock.elapsed
}

// Forgets any earlier hold-up, and keeps the beats coming while `work` runs.
pub fn while_beating<R: Any, E>(work: fn() -> R fails E) -> R {
  Heartbeat.restart()
  tasks.cancel_when(work, () => {
    while tasks.sleep(idle_beat_interval) is :woke { Heartbeat.beat() }
    Heartbeat.beat()  // The work may have ended as soon as a hold-up did.
  })
}

// Warns if the profiler was held up during the latest `while_beating`.
pub fn warn_if_held_up(start_number: Int) {
  if Heartbeat.was_held_up() { Warned.warn_of_hold_up(start_number) }
}
