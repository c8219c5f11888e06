// Notices when the profiler is kept from running. The ready signals that come meanwhile are all
// timed late, and their order is lost.
import tasks
import unix
import ./warnings { Warned }

const max_gap = 500ms
const idle_beat_interval = 50ms

// Measures the time that a process has had to do something. It counts only `max_gap` of a hold-up,
// since nothing reads the process's output then, and it may be blocked. Update it often.
pub type Stopwatch { read_at: MonotonicTime, pub readonly elapsed: Duration = 0s }

pub fn Stopwatch.start() -> Stopwatch { Stopwatch { read_at: Clock.monotonic() } }

pub fn Stopwatch.sleep(edit self, time: Duration) {
  _ = tasks.sleep(time)
  @update()
}

pub fn Stopwatch.update(edit self) {
  now = Clock.monotonic()
  @elapsed += min(now - @read_at, max_gap)
  @read_at = now
}

pub shared port Pulse = Beats { restart, add, has_long_gap, elapsed }

pub type Beats { watch: Stopwatch, latest: Duration = 0s, longest_gap: Duration = 0s }

pub fn Beats.new() -> Beats { Beats { watch: Stopwatch.start() } }

fn Beats.restart(edit self, at: Duration) { self = Beats { ..Beats(), latest: at } }

fn Beats.add(edit self, at: Duration) {
  @longest_gap = max(@longest_gap, at - @latest)
  @latest = at
  @watch.update()
}

fn Beats.has_long_gap(self) -> Bool { @longest_gap > max_gap }
fn Beats.elapsed(self) -> Duration { @watch.elapsed }

// Notes that the profiler is running. Call it in work that's done for each service, since a round
// of that can keep the timer below waiting.
pub fn beat() { Pulse.add(since_boot()) }

// How much of the work that's being watched has counted toward timeouts so far.
pub fn counted_time() -> Duration {
  beat()
  Pulse.elapsed()
}

// Runs `work`, and notes whether the profiler was held up during it.
pub fn while_watching<R: Any, E>(work: fn() -> R fails E) -> R {
  Pulse.restart(since_boot())
  tasks.cancel_when(work, () => {
    while tasks.sleep(idle_beat_interval) is :woke { beat() }
    beat()  // The work may have ended as soon as a hold-up did.
  })
}

// Warns if the profiler was held up during the work that was last watched.
pub fn warn_if_any(start_number: Int) {
  if Pulse.has_long_gap() { Warned.warn_of_hold_up(start_number) }
}

// Unlike `Clock.monotonic`, this goes on while the whole machine is suspended.
fn since_boot() -> Duration { 1us * (Process.read_clock(:since_boot) / 1000) }
