// Notices that a launched process has ended, and reaps it. Until then it can still be sampled, but
// it also looks alive to the other services.
import exec

// Returns true once the process has ended, or false if the wait is cut short. It isn't reaped.
pub fn wait_for(child: exec.ChildId) -> Bool {
  Exec.has_ended(child) or Exec.wait_without_reaping(child) is :exited
}

// Reaps the process if it has ended, and says how it did. That's `:timed_out` if it's still
// running, and `:gone` if it was reaped earlier.
pub fn reap(child: exec.ChildId) -> exec.StopResult {
  claim if result is :exited(0) { exec.wait_for_end returned :exited(0) }

  if not Exec.has_ended(child) { return :timed_out }
  Exec.defer_reaping(child, false)
  as_cleanup(() => exec.wait_for_end(child))
}

pub fn is_reaped(child: exec.ChildId) -> Bool { Exec.pid(child) == 0 }
