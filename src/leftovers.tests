import exec { FakeChildren, FakeExec, FakeStreams, Orphan, Scripts }
import sim
import tasks
import unix { Children, FakeProcess }
import ./fake_machine

with Exec, Scripts = FakeExec.new(),
  Net = FakeStreams.new(),
  Children = FakeChildren.new(),
  Process, ProcessControl = FakeProcess.new(),
  Fs, Disk, FileInfo, FileControl = fake_machine.disk_with_proc(),
  Launched = launches.Launches()

test "leftovers are stopped, by force if need be, and earlier children are spared" {
  Exec.orphans.push(Orphan { pid: 10, is_running: true })
  tracked = Leftovers.track()
  Exec.orphans.push(Orphan { pid: 11, is_running: true })
  Exec.orphans.push(Orphan { pid: 12, is_running: true, ignores_signals: true })

  tracked.stop_all()
  expect Exec.orphans.map(orphan => (orphan.pid, orphan.is_running)) == [(10, true)]
  expect Exec.signal_adopted.calls.map(call => (call.args.pid, call.args.kind))
    == [(11, :term), (12, :term), (12, :kill)]
}

test "a leftover that keeps coming back fails the cleanup" {
  sim.set_max_delay(0ms)
  tracked = Leftovers.track()
  expect tasks.cancel_when(() => tracked.stop_all(), respawn) fails CleanupError.still_running(_)
}

fn respawn() {
  for pid in 11..10_000 {
    Exec.orphans.retain(orphan => orphan.is_running)
    Exec.orphans.push(Orphan { pid, is_running: true })
    if tasks.sleep(poll_interval / 2) is not :woke { return }
  }
}

type Millis = Int where 0 <= it <= 3900

test "whenever a leftover turns up, it has two seconds between SIGTERM and SIGKILL" (
  delays: [Millis; 3],
) {
  sim.set_max_delay(0ms)
  tracked = Leftovers.track()

  // These two keep the cleanup going until the others have all turned up.
  arrivals: List<Duration> = [0ms, 1950ms] + delays.map(ms => 1ms * ms)
  _ = tasks.all(
    () => {
      _ = tasks.sleep(1ms)
      tracked.stop_all()
    },
    () => tasks.map_index(arrivals.size, at => {
      _ = tasks.sleep(arrivals[at])
      Exec.orphans.push(Orphan { pid: 10 + at, is_running: true, ignores_signals: true })
      for (wait, expected) in [(10ms, "term"), (1989ms, "term"), (20ms, "term kill")] {
        _ = tasks.sleep(wait)
        sent = Exec.signal_adopted.calls.filter(call => call.args.pid == 10 + at)
        expect sent.map(call => call.args.kind.name).join(" ") == expected
      }
    }),
  )
}
