// Measures the time that a process has had to become ready, or to stop. Only the beginning of a
// hold-up counts, since nothing reads the process's output then, and it may be blocked.
import tasks
import ./holdups

// Update it often, since it takes any long gap between updates for a hold-up.
pub type Stopwatch { read_at: MonotonicTime, pub readonly elapsed: Duration = 0s }

pub fn Stopwatch.start() -> Stopwatch { Stopwatch { read_at: Clock.monotonic() } }

pub fn Stopwatch.sleep(edit self, time: Duration) {
  _ = tasks.sleep(time)
  @update()
}

pub fn Stopwatch.update(edit self) {
  now = Clock.monotonic()
  @elapsed += min(now - @read_at, holdups.max_gap)
  @read_at = now
}
