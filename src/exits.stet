// Notices that a launched process has ended, and reaps it. Until then it can still be sampled, but
// it also looks alive to the other services.
//
// A child that calls ptrace(PTRACE_TRACEME) stops for good at its next signal. From then on,
// `Exec.has_ended` and `Exec.wait_without_reaping` say that it has ended, so /proc has to confirm
// it.
import exec
import tasks
import unix
import ./descendants

// A process that has ended gives its status at once. This is for one that only seems to have.
const longest_reap = 100ms

pub type Ending = exited(code: Int) | killed(signal: Int)

// What an attempt to reap a process found. Only the attempt that reaps it learns its ending.
pub type Status = running | ended(Ending) | reaped_earlier

// Returns true once the process has ended, or false if the wait is cut short. It isn't reaped.
pub fn wait_for(child: exec.ChildId) -> Bool {
  if not Exec.has_ended(child) and Exec.wait_without_reaping(child) is not :exited { return false }
  traced = descendants.find_paused(Exec.pid(child)) else return true
  ProcessControl.wait_for_exit(traced.pid, traced.start_time) is :exited
}

// Reaps the process if it has ended.
pub fn reap(child: exec.ChildId) -> Status {
  claim if result is :ended(:exited(0)) { exec.wait_for_end returned :exited(0) }

  if not Exec.has_ended(child) or descendants.find_paused(Exec.pid(child)) is not none {
    return :running
  }

  Exec.defer_reaping(child, false)
  match tasks.uncanceled(longest_reap, () => exec.wait_for_end(child)) {
    :exited(code) => :ended(:exited(code))
    :killed(signal) => :ended(:killed(signal))
    :gone => :reaped_earlier
    :timed_out => {
      Exec.defer_reaping(child, true)
      :running
    }
  }
}

pub fn reap_and_list_running(children: [exec.ChildId]) -> List<exec.ChildId> {
  children.filter(child => reap(child) is :running)
}

// Waits for the process to end, and reaps it. This looks even if the wait was cut short, since a
// hold-up may have kept it from seeing the end.
pub fn wait_and_reap(child: exec.ChildId) -> Status {
  loop {
    has_ended = wait_for(child)
    status = reap(child)
    if status is not :running or not has_ended or tasks.is_canceled() { return status }
  }
}

// A process keeps its pid after it exits, until it's reaped. From then on, `Exec.pid` gives 0,
// which no process has.
pub fn is_reaped(child: exec.ChildId) -> Bool { Exec.pid(child) == 0 }
