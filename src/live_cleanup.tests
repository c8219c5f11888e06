// How a live run reaps and stops its processes.
import exec { Orphan, Script }
import sim
import tasks
import unix
import server/scenarios { CommandResult, run_command, start_command }
import ./fake_scooter { last_ready_at, with_scooter, write_lone_service }

with scenarios

test "during a start, each orphan that exits is reaped, and the others run on" (
  is_running: [Bool; 8],
) {
  with_scooter(() => {
    profiler = start_command("scooter.json -n 1")
    for at, runs_on in is_running {
      _ = tasks.sleep(10ms)
      Exec.orphans.push(Orphan { pid: 10 + at, is_running: runs_on })
      if not runs_on { profiler.signal(:chld) }
      _ = tasks.sleep(10ms)
      expect Exec.orphans.all(orphan => orphan.is_running)
      expect Exec.orphans.size == is_running[..at + 1].count(each => each)
    }

    expect profiler.wait_for_exit(1m) == 0
  })
}

test "the cleanup waits 100 ms after the last ready signal, or until every service has ended" {
  lifetime = each(0ms, 30ms, 102ms, 1h)
  with_scooter(() => {
    Exec.register("bus", Script { steps: [:sleep(32ms), :stdout("up")] })
    Exec.register("dashboard", Script { steps: [:stdout("up")] })
    Exec.register("radio", Script { steps: [:sleep(163ms), :stdout("up"), :sleep(lifetime)] })
    profiler = start_command("scooter.json -n 1")
    _ = tasks.sleep(1ms)
    Exec.orphans.push(Orphan { pid: 11, is_running: true })
    _ = tasks.sleep(last_ready_at + min(lifetime, 100ms) - 2ms)
    expect Exec.signals.is_empty()
    _ = tasks.sleep(2ms)
    expect Exec.signals.has(:term)
    expect profiler.wait_for_exit(1m) == 0 and profiler.stderr() == ""
  })
}

test "Ctrl-C or another fatal signal stops the services, and leaves no report" {
  fatal: unix.SignalKind = each(:int, :term, :hup, :quit, :xcpu, :usr1, :alrm, :rt30)
  with_scooter(() => {
    profiler = start_command("scooter.json")
    _ = tasks.sleep(50ms)
    profiler.signal(fatal)
    expect profiler.wait_for_exit(1m) == 128 + fatal.number
    expect profiler.stdout() == ""
    expect Exec.signals.count(signal => signal == :term) == 3
  })
}

test "a panic during a start stops its services as usual, and leaves no report and no daemon" {
  sim.allow_panics(1)
  with_scooter(() => {
    profiler = start_command("scooter.json")
    _ = tasks.sleep(50ms)
    Exec.orphans.push(Orphan { pid: 11, is_running: true })
    Exec.stream.answer_next(none)  // The dashboard's launch panics at this.
    expect profiler.wait_for_exit(1m) == 1
    expect profiler.stdout() == "" and profiler.stderr().contains("the start was abandoned")
    expect Exec.orphans.is_empty()
    expect Exec.signals.count(signal => signal == :term) == 4  // Three services and the daemon.
  })
}

test "a failed cleanup ends the run before the next start, with no report" {
  with_scooter(() => {
    profiler = start_command("scooter.json")
    _ = tasks.sleep(50ms)
    Exec.adopted.answer_next(:failed(:busy))
    expect profiler.wait_for_exit(1m) == 1
    expect profiler.stdout() == "" and Exec.calls.size == 4
    expect profiler.stderr().starts_with("whylate: can't keep track of the services' processes")
  })
}

test "a service that can't be killed ends the run before the next start" {
  with_scooter(() => {
    write_lone_service(`{"prints": "up"}`)
    for _ in 0..2 { Exec.signal.answer_next(:failed(:denied)) }
    expect run_command("one.json") == CommandResult {
      exit_code: 1,
      stderr: "whylate: a service left process 4000001 behind, and it can't be stopped\n",
    }

    expect Exec.calls.size == 1
  })
}
