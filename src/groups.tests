import exec { FakeChildren, FakeExec, FakeStreams, Script, Scripts }
import semaphore
import unix { Children, FakeProcess }
import ./fake_machine
import ./heartbeat { Beats, Heartbeat }
import ./launches { Launch }
import ./plan { Service }
import ./turns { Turns }

with Exec, Scripts = FakeExec.new(),
  Net = FakeStreams.new(),
  Children = FakeChildren.new(),
  Process, ProcessControl = FakeProcess.new(),
  Fs, Disk, FileInfo, FileControl = fake_machine.disk_with_proc(),
  Launched = launches.Launches(),
  Heartbeat = Beats(),
  Turns = semaphore.Semaphore.new(1)

// Who's in a group that has a reaped service's pid for its id.
type Occupant = its_worker | later_child | stranger | strangers_worker

test "a reaped service's group gets SIGTERM, but nothing that has its pid since" {
  Exec.register("mount", Script {})
  Launch { child, group, .. } =
    launches.launch(Service { name: "mount", command: ["mount"], ready: :exit })
  expect exits.wait_for(child) and exits.reap(child) is :ended(:exited(0))

  occupant = each(Occupant.all)
  (pid, parent) = match occupant {
    :its_worker => (77, Process.pid())
    :later_child => (group, Process.pid())
    :stranger => (group, 1)
    :strangers_worker => (77, 1)
  }

  Process.live_pids.push(pid)
  Fs.files["/proc/{pid}/stat"] = fake_machine.stat(pid, parent, group).bytes
  Fs.files["/proc/{Process.pid()}/stat"] = fake_machine.stat(Process.pid(), 1, group: 7).bytes
  stop()
  to_groups = ProcessControl.signal_group.calls.map(call => "{call.args.what} -{call.args.group}")
  to_others = ProcessControl.signal_exact.calls.map(call => "{call.args.what} {call.args.pid}")
  expect (to_groups + to_others).join(", ")
    == if occupant is :its_worker { "term -{group}, kill 77" } else { "" }
}
