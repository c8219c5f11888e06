// Who times out in a live run, and when.
import exec { Script }
import tasks
import server/scenarios { CommandResult, run_command, start_command }
import ./fake_scooter { notify, pause_profiler, with_scooter, write_lone_service }

with scenarios

test "a service that takes too long is named, whatever the interval" {
  interval = each("5ms", "1h")
  with_scooter(() => {
    expect run_command("scooter.json --timeout 150ms --interval {interval}")
      == CommandResult { exit_code: 1, stderr: "whylate: radio wasn't ready within 150ms\n" }
  })
}

type PauseMs = Int where 1 <= it <= 3000

test "a service or reset that's never ready times out, with half a second at most for each pause" (
  pauses: [PauseMs; 2],
) {
  (name, extra): (Str, Str) = each(("a", ""), ("reset", `"reset": ["bus"],`))
  interval = each("200ms", "1h")
  with_scooter(() => {
    write_lone_service(`"exit"`, extra)
    profiler = start_command("one.json --timeout 1500ms --interval {interval}")
    var counted = 0s
    for ms in pauses {
      _ = tasks.sleep(101ms)
      pause_profiler(1ms * ms)
      counted += 101ms + min(1ms * ms, 500ms)
    }

    // A hold-up is measured from the profiler's last look at the clock, up to 50 ms before it.
    _ = tasks.sleep(1499ms - counted)
    expect profiler.stderr() == ""
    _ = tasks.sleep(120ms)
    expect profiler.stderr().contains("whylate: {name} wasn't ready within 1.5s\n")
    expect profiler.wait_for_exit(1m) == 1
  })
}

type MsBeforeTimeout = Int where 2 <= it <= 990
type MsAfterTimeout = Int where 0 <= it <= 1000
type StatusCount = Int where 0 <= it <= 8

test "an announcement within the timeout counts, whatever is before it and however late it's read" (
  early: MsBeforeTimeout,
  late: MsAfterTimeout,
  statuses: StatusCount,
) {
  ready = each(`"notify"`, `"exit"`, `{"prints": "up"}`)
  with_scooter(() => {
    write_lone_service(ready)
    noise = "x".repeat(8000 * statuses)
    Exec.register("bus", Script {
      steps: [:sleep(999ms), :stdout("{noise}up"), :sleep(if ready == `"exit"` { 0s } else { 1h })],
    })

    profiler = start_command("one.json -n 1 --timeout 1s --interval 200ms")
    _ = tasks.sleep(1s - 1ms * early)
    scenarios.main_host().pause(1ms * (early + late))
    if ready == `"notify"` { notify_after_statuses(statuses) }
    expect profiler.wait_for_exit(1m) == 0
  })
}

fn notify_after_statuses(count: Int) {
  for _ in 0..count { notify("STATUS=loading") }
  notify("READY=1")
}

test "an announcement just after an exit counts, however late it's read" {
  with_scooter(() => {
    write_lone_service(`"notify"`)
    Exec.register("bus", Script {})
    profiler = start_command("one.json -n 1")
    _ = tasks.sleep(50ms)
    scenarios.main_host().pause(1s)
    notify_after_statuses(3)
    expect profiler.wait_for_exit(1m) == 0
  })
}
