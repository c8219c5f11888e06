// Notices when the profiler is kept from running. The ready signals that come meanwhile are all
// timed late, and their order is lost.
import unix

// The profiler was held up if it didn't run for longer than this.
pub const max_gap = 500ms

pub type HoldUpDetector { ran_at: Duration, pub readonly was_held_up: Bool = false }

pub fn HoldUpDetector.start() -> HoldUpDetector { HoldUpDetector { ran_at: since_boot() } }

// Notes that the profiler is running now.
pub fn HoldUpDetector.update(edit self) {
  now = since_boot()
  if now - @ran_at > max_gap { @was_held_up = true }
  @ran_at = now
}

// Unlike `Clock.monotonic`, this goes on while the whole machine is suspended.
fn since_boot() -> Duration { 1us * (Process.read_clock(:since_boot) / 1000) }
