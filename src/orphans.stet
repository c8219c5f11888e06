// Reaps the services' orphans, which become the profiler's children. It does so as soon as they
// exit, as init would, since a service may be waiting for one to go.
import exec
import sockets
import tasks
import ./descendants
import ./exits

const max_reaped_at_once = 1000  // A flood of exits mustn't keep the profiler from its other work.

// Runs `work`, and meanwhile reaps each orphan that exits. The cleanup gets any that this misses.
pub fn while_reaping<R: Owned, E>(work: fn() -> R fails E) -> R {
  sockets.receive_signals([:chld], signals => tasks.cancel_when(work, () => {
    while signals.next() is not none { _ = reap_all() }
  }))
}

// Returns the pids of those that had exited, or were traced and had stopped.
pub fn reap_all() -> List<Int> {
  // They're reaped by pid first, since `reap_unowned` may stop before it reaches them.
  :ok(pids) = Exec.unreaped() else return []
  for pid in pids.filter(pid => descendants.find_paused(pid) is none) {
    if Exec.take_adopted(pid) is :ok(orphan) { _ = exits.reap(orphan.id()) }
  }

  pids + reap_unowned()
}

// Collects the statuses that no `exec.Child` owns, and returns their pids. It stops early at a
// service that has a status of its own waiting.
//
// Besides orphans' exits, that covers the profiler's two duties as a tracer. A process can't finish
// exiting until its traced threads are reaped, and `Exec.adopted` leaves out a traced orphan until
// its stop has been collected.
pub fn reap_unowned() -> List<Int> {
  var pids = List<Int>()
  while pids.size < max_reaped_at_once and Exec.reap() is :exited(pid, _) | :killed(pid, _) {
    pids.push(pid)
  }

  pids
}
