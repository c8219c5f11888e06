// The first stage of the cleanup, which stops each launched command and its process group.
//
// The command's own process is called the group's leader, even if it has since joined another.
import exec
import unix
import ./descendants { Descendant, Pid }
import ./exits
import ./launches { Launched }
import ./orphans
import ./stopping { grace, poll_interval, while_stopping }
import ./stopwatch { Stopwatch }

// How long `stop` can take: a grace for the groups to stop, one for them to die, and both again for
// the leaders that are stopped alone.
pub const longest_stop = grace * 4

// `id` is the pid that the leader was launched with.
data Group { id: Pid, leader: exec.ChildId }

// Who has that pid now. Linux only gives it to a stranger once the leader is reaped and the group
// is empty.
type PidHolder = leader | nobody | stranger

fn Group.pid_holder(self) -> PidHolder {
  if not exits.is_reaped(@leader) { return :leader }
  if Process.is_alive(@id) { :stranger } else { :nobody }
}

// A group is safe to signal while its id can't be a stranger's: until its leader is reaped, and
// then for as long as it has a member. `occupied` has the ids of the groups that do.
fn Group.is_safe_to_signal(self, occupied: Set<Int>) -> Bool {
  match @pid_holder() {
    :leader => true
    :nobody => occupied.has(@id)
    :stranger => false
  }
}

// Stops the commands that were launched since the last call, and their groups. It only kills the
// processes that had the SIGTERM, and leaves any that began later for the second stage.
pub fn stop() {
  groups = Launched.take_for_stopping().map(each => Group { id: each.group, leader: each.child })
  leaders = groups.map(group => group.leader)
  while_stopping(() => {
    asked = ask_to_stop(groups)
    if wait_for_groups(leaders, () => members_of(groups)) { return }

    missed = asked.leaders_maybe_missed()
    kill_groups(leaders.filter(leader => not missed.has(leader)), asked.members)
    stop_alone(missed)
  })
}

// Who was sent SIGTERM: these groups, which had these members, and the leaders that were in none of
// them.
data Asked { groups: List<Group>, members: List<Descendant>, lone_leaders: List<exec.ChildId> }

fn ask_to_stop(groups: [Group]) -> Asked {
  // All are found before the first signal, or a leader that moved in its handler would get two.
  members = members_of(groups)
  occupied = Set.of(members.map(member => member.group))
  safe_groups = groups.filter(group => group.is_safe_to_signal(occupied))
  lone_leaders = leaders_outside(safe_groups)

  for group in safe_groups { ask_group(group) }
  for member in members { member.resume() }
  for leader in lone_leaders { ask_leader(leader) }
  Asked { groups: safe_groups, members, lone_leaders }
}

// A leader that has left the groups since may have done so just in time to miss their SIGTERM.
fn Asked.leaders_maybe_missed(self) -> List<exec.ChildId> {
  leaders_outside(@groups).filter(leader => not @lone_leaders.has(leader))
}

// Kills the leaders, and those of the members that haven't left, and waits for them to go.
fn kill_groups(leaders: [exec.ChildId], members: [Descendant]) {
  kill_leaders(leaders)
  for member in members {
    if member.is_still_in_group() { member.signal(:kill) }
  }

  _ = wait_for_groups(leaders, () => members.filter(member => member.is_still_in_group()))
}

// Gives these leaders a SIGTERM and a grace of their own.
fn stop_alone(leaders: [exec.ChildId]) {
  for leader in leaders { ask_leader(leader) }
  if within_grace(() => have_ended(leaders)) { return }

  kill_leaders(leaders)
  _ = within_grace(() => have_ended(leaders))
}

fn members_of(groups: [Group]) -> List<Descendant> {
  running = descendants.families([Process.pid()])
  ids = ids_of(groups.filter(group => group.pid_holder() is not :stranger))
  running.filter(each => ids.has(each.group))
}

// The groups' leaders that are still there, but can't be seen in any of them.
fn leaders_outside(groups: [Group]) -> List<exec.ChildId> {
  ids = ids_of(groups)
  groups
    .filter(group => group.pid_holder() is :leader)
    .filter(group => not (descendants.find(group.id) is some(leader) and ids.has(leader.group)))
    .map(group => group.leader)
}

fn ids_of(groups: [Group]) -> Set<Int> { Set.of(groups.map(group => Int(group.id))) }

fn ask_group(group: Group) {
  match group.pid_holder() {
    :leader => _ = Exec.signal(group.leader, :term, group: true)
    :nobody => _ = ProcessControl.signal_group(group.id, :term)
    :stranger => {}  // The group has emptied since its members were found.
  }
}

fn ask_leader(leader: exec.ChildId) {
  _ = Exec.signal(leader, :term, group: false)
  if descendants.find(Exec.pid(leader)) is some(found) { found.resume() }
}

fn kill_leaders(leaders: [exec.ChildId]) {
  for leader in leaders { _ = Exec.signal(leader, :kill, group: false) }
}

// Returns true once the leaders have ended and no member is found, or false after the grace.
fn wait_for_groups(leaders: [exec.ChildId], find_members: fn() -> List<Descendant>) -> Bool {
  var members = List<Descendant>()
  within_grace(() => {
    // A search is slow, so the next one waits until all that the last one found have gone.
    while members.last() is some(member) and not member.is_still_in_group() { _ = members.pop() }
    if not have_ended(leaders) or not members.is_empty() { return false }
    members = find_members()
    members.is_empty()
  })
}

// This reaps each one that has.
fn have_ended(leaders: [exec.ChildId]) -> Bool { exits.reap_and_list_running(leaders).is_empty() }

// Returns true once `is_done` does, or false after the grace.
fn within_grace(is_done: fn() -> Bool) -> Bool {
  var watch = Stopwatch.start()
  loop {
    _ = orphans.reap_unowned()  // A traced thread would keep its process from ending.
    if is_done() { return true }
    if watch.elapsed >= grace { return false }
    watch.sleep(poll_interval)
  }
}
