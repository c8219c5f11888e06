// Finds the processes below others, from /proc, and signals them.
import io
import tasks
import unix

pub type Pid = Int where it > 1

// `start_time` tells the process from a later one that has the same pid.
pub data Descendant { pid: Pid, parent: Int, group: Int, start_time: Int, is_paused: Bool }

// Returns these processes and all that are running below them, each after its parent. It leaves
// out any that /proc doesn't show, so it can't tell that a cleanup is complete.
pub fn families(roots: [Int]) -> List<Descendant> {
  running = all_running()
  children = running.values().group_by(each => each.parent)
  var found = roots.filter_map(root => copy running.get(root)), at = 0
  var seen = Set.of(roots)
  while at < found.size {
    if children.get(found[at].pid) is some(below) {
      found.append(below.filter(child => seen.add(child.pid)))
    }

    at += 1
  }

  found
}

// Returns the process if it's running, even in a canceled task.
pub fn find(pid: Int) -> Descendant? {
  valid = try Pid.of(pid)
  tasks.uncanceled(forever, () => read(valid))
}

pub fn find_paused(pid: Int) -> Descendant? {
  found = try find(pid)
  if found.is_paused { found } else { none }
}

// Whether it's still running, and hasn't changed its group.
pub fn Descendant.is_still_in_group(self) -> Bool {
  read(@pid) is some(now) and now.start_time == @start_time and now.group == @group
}

// Does nothing if the process has gone, or is another user's.
pub fn Descendant.signal(self, kind: unix.SignalKind) {
  _ = ProcessControl.signal_exact(@pid, @start_time, kind)
}

// A process can't act on SIGTERM while it's paused.
pub fn Descendant.resume(self) {
  if @is_paused { @signal(:cont) }
}

fn all_running() -> Map<Int, Descendant> {
  var running = Map<Int, Descendant>()

  // The second listing finds the child of a process that forked and exited during the first.
  for _ in 0..2 {
    names = io.list_names("/proc") catch _ { continue }
    for pid in names.filter_map(name => Pid.of(try name.to_int())) {
      if not running.has(pid) and read(pid) is some(found) { running[pid] = found }
    }
  }

  running
}

fn read(pid: Pid) -> Descendant? {
  parse(pid, io.read("/proc/{pid}/stat") catch _ { return none })
}

// Returns none for a process that has exited.
fn parse(pid: Pid, stat: [u8]) -> Descendant? {
  // The fields follow the name, which may itself have spaces and parentheses.
  (_, some(after_name)) = stat.cut_last(')') else return none
  fields = after_name.words().list()
  [state, parent, group, ..] = fields else return none
  (thread_count, start_time) = (try fields.get(17), try fields.get(19))

  // The state is the main thread's, which may have exited before the others.
  if state == "Z" and thread_count == "1" { return none }
  Descendant {
    pid,
    parent: try parent.to_int(),
    group: try group.to_int(),
    start_time: try start_time.to_int(),
    is_paused: state == "T" or state == "t",  // The second is for a tracer.
  }
}
