// A live run's warnings: first of services that fail after they're ready, and then of hold-ups.
import exec { Script }
import tasks
import server/scenarios { CommandResult, run_command, start_command }
import ./fake_scooter {
  last_ready_at, pause_profiler, scooter_report, wait_for_launch, with_scooter,
  write_scooter_with_reset,
}

with scenarios

test "a service that fails after it was ready gets a warning" {
  with_scooter(() => {
    Exec.register_once("bus", Script { code: 1, steps: [:sleep(32ms), :stdout("up"), :sleep(9ms)] })
    expect run_command("scooter.json") == CommandResult {
      stdout: scooter_report,
      stderr: "whylate: warning: bus failed after it was ready\n",
    }
  })
}

test "a screen that fails as it announces gets a warning" {
  with_scooter(() => {
    Exec.register("dashboard", Script { code: 3, steps: [:sleep(1s), :stdout("up")] })
    expect run_command("scooter.json -n 1").stderr
      == "whylate: warning: dashboard failed after it was ready\n"
  })
}

test "whichever service exits as it announces, there's one warning if it failed, and else none" {
  name = each("bus", "dashboard", "radio")
  script = Script { code: each(0, 1), steps: [:sleep(each(0s, 7ms, 1s)), :stdout("up")] }
  with_scooter(() => {
    Exec.register(name, script)
    run = run_command("scooter.json -n 1")
    warning = "whylate: warning: {name} failed after it was ready\n"
    expect run.exit_code == 0
    expect run.stderr == if script.code == 0 { "" } else { warning }
  })
}

type MsOfWatch = Int where 0 <= it <= 100

test "any service that fails within 100 ms of the last ready signal gets a warning, which is saved" (
  ms: MsOfWatch,
) {
  (name, startup, ready_at): (Str, Duration, Duration) =
    each(("bus", 32ms, 32ms), ("dashboard", 51ms, 155ms), ("radio", 163ms, last_ready_at))
  lifetime = last_ready_at - ready_at + 1ms * ms
  with_scooter(() => {
    Exec.register_once(name, Script {
      code: 1,
      steps: [:sleep(startup), :stdout("up"), :sleep(lifetime), :stdout("x".repeat(70_000))],
    })

    expected = CommandResult {
      stdout: scooter_report,
      stderr: "whylate: warning: {name} failed after it was ready\n",
    }

    expect run_command("scooter.json --save boot.json") == expected
    expect run_command("--replay boot.json") == expected
  })
}

fn held_up_warning(number: Int) -> Text {
  "whylate: warning: the profiler was held up during start {number}, so that start's times and chain may be wrong\n"
}

// The scooter's last service is ready after 195 ms.
type MsIntoStart = Int where 0 <= it <= 193
data HoldUp { at: MsIntoStart, ms_over_limit: u8 }

test "just the starts that were held up get a warning, each before the next reset" (
  hold_ups: [HoldUp?; 3],
) {
  interval = each("5ms", "1h")
  with_scooter(() => {
    write_scooter_with_reset(10ms)
    profiler = start_command("cold.json --interval {interval}")
    var expected = ""
    for index, drawn in hold_ups {
      wait_for_launch("sync", index + 1)
      expect profiler.stderr() == expected
      hold_up = drawn else continue
      wait_for_launch("bus", index + 1)
      _ = tasks.sleep(1ms * hold_up.at)
      pause_profiler(501ms + 1ms * Int(hold_up.ms_over_limit))
      expected += held_up_warning(index + 1)
    }

    expect profiler.wait_for_exit(1m) == 0
    expect profiler.stderr() == expected
    expect profiler.stdout().contains("the mean of 3 starts")
  })
}

test "a start that's held up twice gets one warning, and ends as it otherwise would" {
  code = each(0, 3)
  with_scooter(() => {
    Exec.register("maps", Script { code, steps: [:sleep(3s)] })
    undisturbed = run_command("scooter.json -n 1 --interval 100ms")
    profiler = start_command("scooter.json -n 1 --interval 100ms")
    for _ in 0..2 {
      _ = tasks.sleep(300ms)
      pause_profiler(1s)
    }

    expect profiler.wait_for_exit(1m) == undisturbed.exit_code
    expect profiler.stdout() == undisturbed.stdout
    expect profiler.stderr() == held_up_warning(1) + undisturbed.stderr
  })
}

test "a long interval, a slow service, or a pause during reset or the cleanup isn't a hold-up" {
  with_scooter(() => {
    write_scooter_with_reset(10ms)
    Exec.register("dashboard", Script {
      steps: [:sleep(9s), :stdout("up"), :sleep(1h)],
      ignores_signals: true,
    })

    profiler = start_command("cold.json -n 2 --interval 5s")
    for number in 1..=2 {
      wait_for_launch("sync", number)
      pause_profiler(1s)
      wait_for_launch("dashboard", number)
      _ = tasks.sleep(9s + 2ms)
      pause_profiler(1s)
    }

    expect profiler.wait_for_exit(1m) == 0
    expect profiler.stderr() == ""
  })
}

test "a pause after the last ready signal isn't a hold-up, and doesn't hide a failure" {
  with_scooter(() => {
    Exec.register_once("radio", Script {
      code: 1,
      steps: [:sleep(163ms), :stdout("up"), :sleep(50ms)],
    })

    profiler = start_command("scooter.json")
    _ = tasks.sleep(last_ready_at + 10ms)
    pause_profiler(1s)
    expect profiler.wait_for_exit(1m) == 0 and profiler.stdout() == scooter_report
    expect profiler.stderr() == "whylate: warning: radio failed after it was ready\n"
  })
}
