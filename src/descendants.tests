import system { FakeDisk }
import ./fake_machine

with Fs, Disk, FileInfo, FileControl = FakeDisk.new()

fn add_process(pid: Int, parent: Int, state: Str = "S", threads: Int = 1, group: Int = 7) {
  Fs.files["/proc/{pid}/stat"] = fake_machine.stat(pid, parent, group, state, threads).bytes
}

fn pids_from(roots: [Int]) -> List<Int> { families(roots).map(each => Int(each.pid)) }

test "a family has each parent before its children, and no stranger" {
  for (pid, parent) in [(20, 30), (30, 40), (40, 2), (50, 40), (60, 2), (70, 60)] {
    add_process(pid, parent)
  }

  expect pids_from([40]) == [40, 30, 50, 20]
  expect pids_from([30, 60, 80]) == [30, 60, 20, 70]
}

test "a process has exited only once all of its threads have" {
  add_process(10, 1, state: "T")
  add_process(11, 10, state: "Z")
  add_process(12, 10, state: "Z", threads: 2)
  expect families([10]) == [
    Descendant { pid: 10, parent: 1, group: 7, start_time: 99, is_paused: true },
    Descendant { pid: 12, parent: 10, group: 7, start_time: 99, is_paused: false },
  ]
}

test "a process isn't in its group once it has left, or its pid has been reused" {
  add_process(10, 1)
  member = families([10])[0]
  expect member.is_still_in_group()
  expect not Descendant { ..member, start_time: 98 }.is_still_in_group()
  add_process(10, 1, group: 10)
  expect not member.is_still_in_group()
}
