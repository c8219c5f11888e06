// Stops what a start leaves running, which would skew the next. The first stage, in groups.stet,
// stops the services and their process groups. The second, here, stops the rest, such as a daemon
// that has left its group, and checks that everything has gone.
import exec
import system
import unix
import ./descendants
import ./exits
import ./groups
import ./launches { Launched }
import ./orphans
import ./stopping { grace, poll_interval, while_stopping }
import ./stopwatch { Stopwatch }

// Processes that keep starting others can't all be given time, or the cleanup would never end. So
// an orphan that turns up later than this is killed at once.
const last_sigterm = grace * 2
const give_up_after = last_sigterm + grace * 2

// How long `stop_all` can take.
pub const longest_cleanup = groups.longest_stop + give_up_after

pub type CleanupError = untracked(system.FsError) | still_running(pid: Int)

pub CleanupError is Shown {
  fn text(self) -> LogLine {
    match self {
      :untracked(cause) => "can't keep track of the services' processes: {cause}"
      :still_running(pid) => "a service left process {pid} behind, and it can't be stopped"
    }
  }
}

// `inherited` has the children that the profiler began with, such as the tee in `> >(tee log)`.
// `exec.stop_adopted` would stop those too.
pub type Leftovers { inherited: List<Int> }

// From now on, a service's orphans become the profiler's children.
pub fn Leftovers.track() -> Leftovers {
  if Exec.adopt_orphans() is :failed(cause) { fail CleanupError.untracked(cause) }
  Leftovers { inherited: adopted() }
}

// The daemons go last, since a service may need one in order to save its state.
pub fn Leftovers.stop_all(self) {
  groups.stop()
  while_stopping(() => @stop_the_rest())
}

// The pids of the profiler's children that have to go. Those are the orphans, and any service whose
// own process has outlived its SIGKILL.
fn Leftovers.still_running(self) -> List<Int> {
  stuck = exits.reap_and_list_running(Launched.children())
  stuck.map(child => Exec.pid(child)) + adopted().filter(pid => not @inherited.has(pid))
}

// Sends SIGTERM to what's still running and to its descendants, and SIGKILL to each after its own
// grace. A stuck service has had both, and `Exec.signal_adopted` doesn't reach it. But its
// descendants are asked to stop, and the cleanup fails if it never ends.
fn Leftovers.stop_the_rest(self) {
  var watch = Stopwatch.start(), kill_at = Map<Int, Duration>()
  loop {
    // Each one that ends may leave orphans of its own, even while they're being listed.
    running = @still_running()
    reaped = orphans.reap_all()
    found = running.first() else reaped.first() else break
    if watch.elapsed > give_up_after { fail CleanupError.still_running(found) }

    // A pid that's free may be given to a process that hasn't had SIGTERM.
    kill_at.retain((pid, _) => Process.is_alive(pid) or running.has(pid))
    is_too_late = watch.elapsed > last_sigterm
    unasked = running.filter(pid => not kill_at.has(pid))
    if not is_too_late and not unasked.is_empty() {
      asked = ask_to_stop(unasked, pid => kill_at.has(pid))
      watch.update()
      for pid in asked { kill_at[pid] = watch.elapsed + grace }
    }

    // If a signal fails, the next round shows whether that's because the process has gone.
    for pid in running {
      is_due = if kill_at.get(pid) is some(time) { watch.elapsed >= time } else { is_too_late }
      if is_due { _ = Exec.signal_adopted(pid, :kill) }
    }

    watch.sleep(poll_interval)
  }
}

// Sends SIGTERM to these children and to their descendants that haven't had it. Returns their pids.
fn ask_to_stop(pids: [Int], has_been_asked: fn(Int) -> Bool) -> List<Int> {
  // They're listed first, which spares a helper that one of them starts in order to stop.
  family = descendants.families(pids).filter(each => not has_been_asked(each.pid))
  var asked = Set.of(pids)
  for pid in pids { _ = Exec.signal_adopted(pid, :term) }
  for each in family {
    if asked.add(each.pid) { each.signal(:term) }
    each.resume()
  }

  asked.keys()
}

fn adopted() -> List<Int> {
  match Exec.adopted() {
    :ok(pids) => pids
    :failed(cause) => fail CleanupError.untracked(cause)
  }
}
