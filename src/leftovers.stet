// Stops what a start leaves running, which would skew the next: first the services' process groups,
// and then the rest, such as a daemon that has left its group.
import exec
import system
import tasks
import unix
import ./descendants { Descendant, Pid }
import ./exits
import ./launches { Launched }
import ./orphans
import ./stopwatch { Stopwatch }

// How long a process has to clean up, between SIGTERM and SIGKILL.
pub const grace = 2s

// Processes that keep starting others can't all be given time, or the cleanup would never end. So
// an orphan that turns up later than this is killed at once.
const last_sigterm = grace * 2
const give_up_after = last_sigterm + grace * 2

// How long `stop_all` can take: a grace for the groups, one for them to die, both again for a
// service that has changed its group meanwhile, and then the orphans'.
pub const longest_cleanup = grace * 4 + give_up_after

const poll_interval = 5ms

pub type CleanupError = untracked(system.FsError) | still_running(pid: Int)

pub CleanupError is Shown {
  fn text(self) -> LogLine {
    match self {
      :untracked(cause) => "can't keep track of the services' processes: {cause}"
      :still_running(pid) => "a service left process {pid} behind, and it can't be stopped"
    }
  }
}

// `inherited` has the children that the profiler began with, such as the tee in `> >(tee log)`.
// `exec.stop_adopted` would stop those too.
pub type Leftovers { inherited: List<Int> }

// From now on, a service's orphans become the profiler's children.
pub fn Leftovers.track() -> Leftovers {
  if Exec.adopt_orphans() is :failed(cause) { fail CleanupError.untracked(cause) }
  Leftovers { inherited: adopted() }
}

// The daemons go last, since a service may need one in order to save its state.
pub fn Leftovers.stop_all(self) {
  stop_groups()
  while_stopping(() => @stop_orphans())
}

data Group { id: Pid, leader: exec.ChildId }

// Stops each command that has been launched, and its process group. It only kills the processes
// that had the SIGTERM, and leaves any that began later for `stop_all`.
pub fn stop_groups() {
  groups = Launched.take_for_stopping().map(each => Group { id: each.group, leader: each.child })
  while_stopping(() => {
    asked = members_of(groups)
    occupied = Set.of(asked.map(member => member.group))
    in_use = groups.filter(group => not exits.is_reaped(group.leader) or occupied.has(group.id))
    moved = with_leader_outside(in_use)
    for group in in_use { ask_group(group) }
    for member in asked { member.resume() }
    for group in moved { ask_leader(group) }
    if wait_for_groups(groups, () => members_of(groups)) { return }

    // One that has moved since may have done so just in time to miss its group's SIGTERM.
    moved_since = with_leader_outside(in_use).filter(group => not moved.has(group))
    kill(groups.filter(group => not moved_since.has(group)), asked)
    for group in moved_since { ask_leader(group) }
    if not wait_for_groups(moved_since, () => []) { kill(moved_since, []) }
  })
}

// The groups whose leader is still there, but can't be seen in any of them.
fn with_leader_outside(groups: [Group]) -> List<Group> {
  ids = Set.of(groups.map(group => Int(group.id)))
  groups.filter(group => {
    not exits.is_reaped(group.leader)
      and not (descendants.find(group.id) is some(leader) and ids.has(leader.group))
  })
}

fn ask_group(group: Group) {
  if not exits.is_reaped(group.leader) {
    _ = Exec.signal(group.leader, :term, group: true)
  } else if not is_reused(group) {
    _ = ProcessControl.signal_group(group.id, :term)
  }
}

fn ask_leader(group: Group) {
  _ = Exec.signal(group.leader, :term, group: false)
  if descendants.find(Exec.pid(group.leader)) is some(leader) { leader.resume() }
}

// Kills the groups' leaders, and those of the members that haven't left, and waits for them to go.
fn kill(groups: [Group], members: [Descendant]) {
  for group in groups { _ = Exec.signal(group.leader, :kill, group: false) }
  for member in members {
    if member.is_still_in_group() { member.signal(:kill) }
  }

  _ = wait_for_groups(groups, () => members.filter(member => member.is_still_in_group()))
}

fn members_of(groups: [Group]) -> List<Descendant> {
  running = descendants.families([Process.pid()])
  ids = Set.of(groups.filter(group => not is_reused(group)).map(group => Int(group.id)))
  running.filter(each => ids.has(each.group))
}

// Whether another process now has the leader's pid. Linux only gives it out once the group is
// empty.
fn is_reused(group: Group) -> Bool { exits.is_reaped(group.leader) and Process.is_alive(group.id) }

// Returns true once the leaders have ended and no member is found, or false after the grace.
fn wait_for_groups(groups: [Group], find_members: fn() -> List<Descendant>) -> Bool {
  var watch = Stopwatch.start(), members = List<Descendant>()
  loop {
    _ = orphans.reap_unowned()

    // A search is slow, so the next one waits until all that the last one found have gone.
    while members.last() is some(member) and not member.is_still_in_group() { _ = members.pop() }
    if groups.count(group => reap_if_ended(group.leader)) == groups.size and members.is_empty() {
      members = find_members()
      if members.is_empty() { return true }
    }

    if watch.elapsed >= grace { return false }
    watch.sleep(poll_interval)
  }
}

fn reap_if_ended(child: exec.ChildId) -> Bool { exits.reap(child) is not :running }

// Runs `work` to its end even after Ctrl-C, and lets the processes print meanwhile.
fn while_stopping<E>(work: fn() fails E) {
  tasks.uncanceled(forever, () => launches.while_draining(work))
}

// Sends each orphan and its descendants SIGTERM, and each of them SIGKILL after its own grace.
fn Leftovers.stop_orphans(self) {
  var watch = Stopwatch.start(), kill_at = Map<Int, Duration>()
  loop {
    // Each one that ends may leave orphans of its own, even while they're being listed.
    stuck = Launched.children().filter(child => not reap_if_ended(child))
    running = stuck.map(child => Exec.pid(child)) + adopted().filter(pid => not @inherited.has(pid))
    reaped = orphans.reap_all()
    found = running.first() else reaped.first() else break
    if watch.elapsed > give_up_after { fail CleanupError.still_running(found) }

    // A pid that's free may be given to a process that hasn't had SIGTERM.
    kill_at.retain((pid, _) => Process.is_alive(pid) or running.has(pid))
    is_too_late = watch.elapsed > last_sigterm
    unasked = running.filter(pid => not kill_at.has(pid))
    if not is_too_late and not unasked.is_empty() {
      asked = ask_to_stop(unasked, pid => kill_at.has(pid))
      watch.update()
      for pid in asked { kill_at[pid] = watch.elapsed + grace }
    }

    // If a signal fails, the next round shows whether that's because the process has gone.
    for pid in running {
      is_due = if kill_at.get(pid) is some(time) { watch.elapsed >= time } else { is_too_late }
      if is_due { _ = Exec.signal_adopted(pid, :kill) }
    }

    watch.sleep(poll_interval)
  }
}

// Sends SIGTERM to these orphans and to their descendants that haven't had it. Returns their pids.
fn ask_to_stop(pids: [Int], has_been_asked: fn(Int) -> Bool) -> List<Int> {
  // They're listed first, which spares a helper that one of them starts in order to stop.
  family = descendants.families(pids).filter(each => not has_been_asked(each.pid))
  var asked = Set.of(pids)
  for pid in pids { _ = Exec.signal_adopted(pid, :term) }
  for each in family {
    if asked.add(each.pid) { each.signal(:term) }
    each.resume()
  }

  asked.keys()
}

fn adopted() -> List<Int> {
  match Exec.adopted() {
    :ok(pids) => pids
    :failed(cause) => fail CleanupError.untracked(cause)
  }
}
