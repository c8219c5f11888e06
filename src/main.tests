// These run the real main on the fake scooter, and check what it launches and reports. Each of the
// live_*.tests files does so for one more subject, and replay.tests runs it on recordings.
import exec { Script }
import tasks
import server/scenarios { CommandResult, read_file, run_command, start_command, write_file }
import ./fake_scooter {
  notify, scooter, scooter_report, with_scooter, write_lone_service, write_scooter_with_reset,
}

with scenarios

test "the whole report" {
  with_scooter(() => {
    expect run_command("scooter.json") == CommandResult { stdout: scooter_report }
  })
}

test "a wrong option or list launches nothing" {
  with_scooter(() => {
    write_file("cycle.json", scooter.replace(`"after": ["bus"]`, `"after": ["radio"]`))
    write_file("cut.json", scooter[..50])
    expect run_command("cycle.json") == CommandResult {
      exit_code: 2,
      stderr: "whylate: cycle.json: these services' prerequisites form a cycle: radio\n",
    }

    for arguments in [
      "",
      "missing.json",
      "cut.json",
      "scooter.json -n 0",
      "scooter.json --interval 0s",
      "scooter.json --cut maps:sleep",
      "scooter.json --drop radio:bus",
      "scooter.json --add radio:maps",
      "scooter.json --goal 0s",
    ] {
      expect run_command(arguments).exit_code == 2
    }

    expect Exec.calls.is_empty()
  })
}

test "a service that notifies is ready at READY=1, and not at an earlier message" {
  with_scooter(() => {
    write_lone_service(`"notify"`)
    profiler = start_command("one.json -n 1")
    for message in ["STATUS=loading", "READY=1"] {
      _ = tasks.sleep(21ms)
      notify(message)
    }

    expect profiler.wait_for_exit(1m) == 0
    expect profiler.stdout().lines()[0] == "a was ready after 42.0 ms."
  })
}

test "the reset command runs before each start, isn't timed, and has to succeed" {
  with_scooter(() => {
    write_scooter_with_reset(1s)
    expect run_command("cold.json") == CommandResult { stdout: scooter_report }
    expect Exec.calls.size == 15 and [0, 5, 10].all(at => Exec.calls[at] == ["sync"])

    Exec.register("sync", Script { code: 1 })
    expect run_command("cold.json").exit_code == 1
    expect Exec.calls.size == 16
  })
}

test "a failure in a later start leaves no report" {
  with_scooter(() => {
    Exec.register("maps", Script { code: 3, steps: [:stderr("no card\n")] })
    Exec.register_once("maps", Script {})
    expect run_command("scooter.json") == CommandResult {
      exit_code: 1,
      stderr: "whylate: maps exited with code 3 before it was ready\nIts output ended with:\nno card\n",
    }

    expect Exec.calls.count(words => words[0] == "maps") == 2
  })
}

// In the first start, maps takes three seconds more than usual.
fn run_with_odd_start(arguments: Str) -> CommandResult {
  Exec.register_once("maps", Script { steps: [:sleep(3104ms)] })
  run_command("scooter.json {arguments}")
}

test "a live run gives medians, even if its recording can't be saved" {
  (saving, exit_code): (Str, Int) = each(("", 0), ("--save missing/boot.json", 101))
  expected = scooter_report.replace("mean", "median").replace("to 155.0", "to 3155.0")
  with_scooter(() => {
    run = run_with_odd_start("--median {saving}")
    expect run.exit_code == exit_code
    expect run.stdout.words().list() == expected.words().list()
  })
}

test "--median doesn't change what's saved, the warnings or the exit code" {
  with_scooter(() => {
    Exec.register("bus", Script { code: 1, steps: [:sleep(32ms), :stdout("up"), :sleep(9ms)] })
    by_means = run_with_odd_start("-n 2 --goal 1s --save means.json")
    by_medians = run_with_odd_start("-n 2 --goal 1s --save medians.json --median")
    expect by_means.exit_code == 3 and by_medians.exit_code == 3
    expect by_medians.stderr == by_means.stderr and by_means.stderr.contains("bus failed")
    expect read_file("medians.json") == read_file("means.json")
    expect run_command("--replay medians.json --goal 1s") == by_means
    expect run_command("--replay medians.json --goal 1s --median") == by_medians
  })
}
