// What a live run does with --save.
import exec { Script }
import server/scenarios { CommandResult, read_file, run_command, start_command, write_file }
import ./fake_scooter { pause_profiler, scooter, scooter_report, wait_for_launch, with_scooter }

with scenarios

test "saving replaces the file, and doesn't change the report" {
  with_scooter(() => {
    write_file("boot.json", "earlier")
    expect run_command("scooter.json --save boot.json") == CommandResult { stdout: scooter_report }
    expect run_command("boot.json --replay") == CommandResult { stdout: scooter_report }
  })
}

// Startups are drawn from two lengths, so that the report has ties to break.
data DrawnRun { is_slow: Bool, fails_after_ms: u8? }

test "a replay prints the saved run's report and warnings" (
  starts: [[DrawnRun; 3]; 2],
  is_held_up: Bool,
) {
  with_scooter(() => {
    for drawn in starts {
      for at, name in ["dashboard", "bus", "radio"] {
        startup = if drawn[at].is_slow { 104ms } else { 0ms }
        lifetime = drawn[at].fails_after_ms.map(ms => 1ms * Int(ms)) else 1h
        Exec.register_once(name, Script {
          code: 1,
          steps: [:sleep(startup), :stdout("up"), :sleep(lifetime)],
        })
      }
    }

    profiler = start_command("scooter.json -n 2 --save boot.json")
    wait_for_launch("maps", 2)
    if is_held_up { pause_profiler(1s) }
    expect profiler.wait_for_exit(1m) == 0
    expect run_command("--replay boot.json")
      == CommandResult { stdout: profiler.stdout(), stderr: profiler.stderr() }
  })
}

test "saving over the list is refused" {
  name = each("scooter.json", "./scooter.json")
  with_scooter(() => {
    expect run_command("scooter.json --save {name}")
      == CommandResult { exit_code: 2, stderr: "whylate: --save would overwrite the list\n" }
    expect Exec.calls.is_empty() and read_file("scooter.json") == scooter
  })
}

test "a run that fails or is interrupted leaves the file as it was" {
  with_scooter(() => {
    write_file("boot.json", "earlier")
    profiler = start_command("scooter.json --save boot.json")
    wait_for_launch("dashboard", 3)
    profiler.signal(:int)
    expect profiler.wait_for_exit(1m) == 130

    Exec.register("maps", Script { code: 4 })
    Exec.register_once("maps", Script {})
    expect run_command("scooter.json --save boot.json").exit_code == 1
    expect run_command("scooter.json --save new.json").exit_code == 1
    expect read_file("boot.json") == "earlier" and read_file("new.json") is none
  })
}

test "a failed write leaves the file as it was, and still prints the report" {
  with_scooter(() => {
    write_file("boot.json", "earlier")
    scenarios.main_host().edit_disk(disk => disk.free_bytes = 100)
    run = run_command("scooter.json --save boot.json")
    expect run.exit_code == 101 and run.stdout == scooter_report
    expect run.stderr.starts_with("whylate: the recording wasn't saved")
    expect read_file("boot.json") == "earlier"
  })
}

test "a time that's too long for a recording is a failed write" {
  with_scooter(() => {
    Exec.register("bus", Script { steps: [:stdout("up")] })
    profiler = start_command("scooter.json -n 1 --timeout 999h --save boot.json")
    wait_for_launch("maps", 1)
    pause_profiler(300h)
    expect profiler.wait_for_exit(1m) == 101
    expect profiler.stdout().starts_with("dashboard was ready") and read_file("boot.json") is none
    expect profiler.stderr().contains("over 10^12 microseconds")
  })
}

test "a live run that misses its goal still saves, and a failed write outranks the miss" {
  (file, exit_code): (Str, Int) = each(("boot.json", 3), ("missing/boot.json", 101))
  ending = "\nGoal of 100.0 ms: met in 0 of 3 starts\nservice    over by\nmaps          55.0\ndashboard     55.0\n"
  with_scooter(() => {
    run = run_command("scooter.json --goal 100ms --save {file}")
    expect run.exit_code == exit_code and run.stdout == scooter_report + ending
    expect (read_file(file) is not none) == (exit_code == 3)
  })
}
