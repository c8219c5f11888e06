import exec { FakeExec, Orphan }

test "leftovers are stopped, by force if need be, and earlier children are spared"
    with Exec = FakeExec.new() {
  Exec.orphans.push(Orphan { pid: 10, is_running: true })
  tracked = Leftovers.track()
  Exec.orphans.push(Orphan { pid: 11, is_running: true })
  Exec.orphans.push(Orphan { pid: 12, is_running: true, ignores_signals: true })

  tracked.stop_all()
  expect Exec.orphans.map(orphan => (orphan.pid, orphan.is_running)) == [(10, true)]
  expect Exec.signal_adopted.calls.map(call => (call.args.pid, call.args.kind))
    == [(11, :term), (12, :term), (12, :kill)]
}
