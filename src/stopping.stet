// What the two stages of the cleanup share: how a process is given time to stop.
import tasks
import ./launches

// How long a process has to clean up, between SIGTERM and SIGKILL.
pub const grace = 2s

pub const poll_interval = 5ms

// Runs `work` to its end even after Ctrl-C, and lets the processes print meanwhile.
pub fn while_stopping<E>(work: fn() fails E) {
  tasks.uncanceled(forever, () => launches.while_draining(work))
}
