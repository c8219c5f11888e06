// These run the real main with fake services and simulated time. The scripts in test/ use real
// ones.
import exec { Orphan, Script }
import net
import sim
import sockets
import tasks
import unix
import server/scenarios { CommandResult, read_file, run_command, start_command, write_file }
import ./fake_machine

with scenarios

const scooter = `
  {"screen": "dashboard", "services": [
    {"name": "dashboard", "command": ["dashboard"], "after": ["bus", "maps"],
      "ready": {"prints": "up"}},
    {"name": "bus", "command": ["bus"], "ready": {"prints": "up"}},
    {"name": "maps", "command": ["maps"], "ready": "exit"},
    {"name": "radio", "command": ["radio"], "after": ["bus"], "ready": {"prints": "up"}}
  ]}
  `

fn with_scooter(scene: fn()) {
  scenarios.run(main, autostart: false, files: [("scooter.json", scooter)], () => {
    sim.set_max_delay(0ms)
    for (path, contents) in fake_machine.proc_files() { write_file(path, contents) }
    for (name, startup) in [("dashboard", 51ms), ("bus", 32ms), ("radio", 163ms)] {
      Exec.register(name, Script { steps: [:sleep(startup), :stdout("up"), :sleep(1h)] })
    }

    Exec.register("maps", Script { steps: [:sleep(104ms)] })
    scene()
  })
}

const scooter_report = """
  dashboard was ready after 155.0 ms (the mean of 3 starts, from 155.0 to 155.0).

  Deciding chain in 3 of 3 starts: maps -> dashboard

  Where the time went (mean, in ms)
  service    startup  computing  queueing  storage  sleep  unexplained
  bus           32.0        3.0       2.0      0.0   27.0          0.0
  maps         104.0        3.0       2.0      0.0   99.0          0.0
  dashboard     51.0        3.0       2.0      0.0   46.0          0.0
  radio        163.0        3.0       2.0      0.0  158.0          0.0

  Where to save (in ms; a saving is what the screen gains if that service alone takes no time)
  service    on the chain  least slack  mean slack  mean saving
  bus              0 of 3         72.0        72.0          0.0
  maps             3 of 3          0.0         0.0         72.0
  dashboard        3 of 3          0.0         0.0         51.0
  radio            0 of 3   not needed  not needed          0.0

  Timeline (mean, in ms; # was on a reported chain)
  service    ready at
  bus            32.0  |-------                                 |
  maps          104.0  |######################                  |
  dashboard     155.0  |                     ###########        |
  radio         195.0  |      ----------------------------------|

  """

// cold.json is the scooter with a `reset`, which runs `sync`.
fn write_scooter_with_reset(reset_time: Duration) {
  write_file("cold.json", scooter.replace(`"screen"`, `"reset": ["sync"], "screen"`))
  Exec.register("sync", Script { steps: [:sleep(reset_time)] })
}

// one.json has just the service `a`, which runs `bus`. `extra` is any other fields of the list.
fn write_lone_service(ready: Str, extra: Str = "") {
  service = `{"name": "a", "command": ["bus"], "ready": READY}`.replace("READY", ready)
  write_file("one.json", "\{{extra} \"screen\": \"a\", \"services\": [{service}]}")
}

// Sends a message for the service that was launched first.
fn notify(message: Str) {
  :ok(socket) = Datagrams.open(:local) else panic("there's no socket")
  address = net.any_named_socket(Exec.start_settings[0].settings[0].value)
  expect Datagrams.send_path(socket, address, message) is :sent
}

fn held_up_warning(number: Int) -> Text {
  "whylate: warning: the profiler was held up during start {number}, so that start's times and chain may be wrong\n"
}

// Returns within a millisecond of the program's launch in that start.
fn wait_for_launch(program: Str, number: Int) {
  while Exec.calls.count(words => words[0] == program) < number { _ = tasks.sleep(1ms) }
}

fn pause_profiler(time: Duration) {
  scenarios.main_host().pause(time)
  _ = tasks.sleep(time)
}

test "the whole report" {
  with_scooter(() => {
    expect run_command("scooter.json") == CommandResult { stdout: scooter_report }
  })
}

test "a failure in a later start leaves no report" {
  with_scooter(() => {
    Exec.register("maps", Script { code: 3, steps: [:stderr("no card\n")] })
    Exec.register_once("maps", Script {})
    expect run_command("scooter.json") == CommandResult {
      exit_code: 1,
      stderr: "whylate: maps exited with code 3 before it was ready\nIts output ended with:\nno card\n",
    }

    expect Exec.calls.count(words => words[0] == "maps") == 2
  })
}

test "a service that takes too long is named, whatever the interval" {
  interval = each("5ms", "1h")
  with_scooter(() => {
    expect run_command("scooter.json --timeout 150ms --interval {interval}")
      == CommandResult { exit_code: 1, stderr: "whylate: radio wasn't ready within 150ms\n" }
  })
}

test "Ctrl-C or another fatal signal stops the services, and leaves no report" {
  fatal: unix.SignalKind = each(:int, :term, :hup, :quit, :xcpu, :usr1, :alrm, :rt30)
  with_scooter(() => {
    profiler = start_command("scooter.json")
    _ = tasks.sleep(50ms)
    profiler.signal(fatal)
    expect profiler.wait_for_exit(1m) == 128 + fatal.number
    expect profiler.stdout() == ""
    expect Exec.signals.count(signal => signal == :term) == 3
  })
}

test "a panic during a start stops its services as usual, and leaves no report and no daemon" {
  sim.allow_panics(1)
  with_scooter(() => {
    profiler = start_command("scooter.json")
    _ = tasks.sleep(50ms)
    Exec.orphans.push(Orphan { pid: 11, is_running: true })
    Exec.stream.answer_next(none)  // The dashboard's launch panics at this.
    expect profiler.wait_for_exit(1m) == 1
    expect profiler.stdout() == "" and profiler.stderr().contains("the start was abandoned")
    expect Exec.orphans.is_empty()
    expect Exec.signals.count(signal => signal == :term) == 4  // Three services and the daemon.
  })
}

test "during a start, each orphan that exits is reaped, and the others run on" (
  is_running: [Bool; 8],
) {
  with_scooter(() => {
    profiler = start_command("scooter.json -n 1")
    for at, runs_on in is_running {
      _ = tasks.sleep(10ms)
      Exec.orphans.push(Orphan { pid: 10 + at, is_running: runs_on })
      if not runs_on { profiler.signal(:chld) }
      _ = tasks.sleep(10ms)
      expect Exec.orphans.all(orphan => orphan.is_running)
      expect Exec.orphans.size == is_running[..at + 1].count(each => each)
    }

    expect profiler.wait_for_exit(1m) == 0
  })
}

test "a failed cleanup ends the run before the next start, with no report" {
  with_scooter(() => {
    profiler = start_command("scooter.json")
    _ = tasks.sleep(50ms)
    Exec.adopted.answer_next(:failed(:busy))
    expect profiler.wait_for_exit(1m) == 1
    expect profiler.stdout() == "" and Exec.calls.size == 4
    expect profiler.stderr().starts_with("whylate: can't keep track of the services' processes")
  })
}

test "a service that can't be killed ends the run before the next start" {
  with_scooter(() => {
    write_lone_service(`{"prints": "up"}`)
    for _ in 0..2 { Exec.signal.answer_next(:failed(:denied)) }
    expect run_command("one.json") == CommandResult {
      exit_code: 1,
      stderr: "whylate: a service left process 4000001 behind, and it can't be stopped\n",
    }

    expect Exec.calls.size == 1
  })
}

test "a wrong option or list launches nothing" {
  with_scooter(() => {
    write_file("cycle.json", scooter.replace(`"after": ["bus"]`, `"after": ["radio"]`))
    write_file("cut.json", scooter[..50])
    expect run_command("cycle.json") == CommandResult {
      exit_code: 2,
      stderr: "whylate: cycle.json: these services' prerequisites form a cycle: radio\n",
    }

    for arguments in [
      "",
      "missing.json",
      "cut.json",
      "scooter.json -n 0",
      "scooter.json --interval 0s",
      "scooter.json --cut maps:sleep",
      "scooter.json --drop radio:bus",
      "scooter.json --add radio:maps",
      "scooter.json --goal 0s",
    ] {
      expect run_command(arguments).exit_code == 2
    }

    expect Exec.calls.is_empty()
  })
}

test "a service that notifies is ready at READY=1, and not at an earlier message" {
  with_scooter(() => {
    write_lone_service(`"notify"`)
    profiler = start_command("one.json -n 1")
    for message in ["STATUS=loading", "READY=1"] {
      _ = tasks.sleep(21ms)
      notify(message)
    }

    expect profiler.wait_for_exit(1m) == 0
    expect profiler.stdout().lines()[0] == "a was ready after 42.0 ms."
  })
}

test "the reset command runs before each start, isn't timed, and has to succeed" {
  with_scooter(() => {
    write_scooter_with_reset(1s)
    expect run_command("cold.json") == CommandResult { stdout: scooter_report }
    expect Exec.calls.size == 15 and [0, 5, 10].all(at => Exec.calls[at] == ["sync"])

    Exec.register("sync", Script { code: 1 })
    expect run_command("cold.json").exit_code == 1
    expect Exec.calls.size == 16
  })
}

test "a service that fails after it was ready gets a warning" {
  with_scooter(() => {
    Exec.register_once("bus", Script { code: 1, steps: [:sleep(32ms), :stdout("up"), :sleep(9ms)] })
    expect run_command("scooter.json") == CommandResult {
      stdout: scooter_report,
      stderr: "whylate: warning: bus failed after it was ready\n",
    }
  })
}

test "a screen that fails as it announces gets a warning" {
  with_scooter(() => {
    Exec.register("dashboard", Script { code: 3, steps: [:sleep(1s), :stdout("up")] })
    expect run_command("scooter.json -n 1").stderr
      == "whylate: warning: dashboard failed after it was ready\n"
  })
}

test "whichever service exits as it announces, there's one warning if it failed, and else none" {
  name = each("bus", "dashboard", "radio")
  script = Script { code: each(0, 1), steps: [:sleep(each(0s, 7ms, 1s)), :stdout("up")] }
  with_scooter(() => {
    Exec.register(name, script)
    run = run_command("scooter.json -n 1")
    warning = "whylate: warning: {name} failed after it was ready\n"
    expect run.exit_code == 0
    expect run.stderr == if script.code == 0 { "" } else { warning }
  })
}

// The scooter's last service is ready after 195 ms.
type MsIntoStart = Int where 0 <= it <= 193
data HoldUp { at: MsIntoStart, ms_over_limit: u8 }

test "just the starts that were held up get a warning, each before the next reset" (
  hold_ups: [HoldUp?; 3],
) {
  interval = each("5ms", "1h")
  with_scooter(() => {
    write_scooter_with_reset(10ms)
    profiler = start_command("cold.json --interval {interval}")
    var expected = ""
    for index, drawn in hold_ups {
      wait_for_launch("sync", index + 1)
      expect profiler.stderr() == expected
      hold_up = drawn else continue
      wait_for_launch("bus", index + 1)
      _ = tasks.sleep(1ms * hold_up.at)
      pause_profiler(501ms + 1ms * Int(hold_up.ms_over_limit))
      expected += held_up_warning(index + 1)
    }

    expect profiler.wait_for_exit(1m) == 0
    expect profiler.stderr() == expected
    expect profiler.stdout().contains("the mean of 3 starts")
  })
}

test "a start that's held up twice gets one warning, and ends as it otherwise would" {
  code = each(0, 3)
  with_scooter(() => {
    Exec.register("maps", Script { code, steps: [:sleep(3s)] })
    undisturbed = run_command("scooter.json -n 1 --interval 100ms")
    profiler = start_command("scooter.json -n 1 --interval 100ms")
    for _ in 0..2 {
      _ = tasks.sleep(300ms)
      pause_profiler(1s)
    }

    expect profiler.wait_for_exit(1m) == undisturbed.exit_code
    expect profiler.stdout() == undisturbed.stdout
    expect profiler.stderr() == held_up_warning(1) + undisturbed.stderr
  })
}

test "a long interval, a slow service, or a pause during reset or the cleanup isn't a hold-up" {
  with_scooter(() => {
    write_scooter_with_reset(10ms)
    Exec.register("dashboard", Script {
      steps: [:sleep(9s), :stdout("up"), :sleep(1h)],
      ignores_signals: true,
    })

    profiler = start_command("cold.json -n 2 --interval 5s")
    for number in 1..=2 {
      wait_for_launch("sync", number)
      pause_profiler(1s)
      wait_for_launch("dashboard", number)
      _ = tasks.sleep(9s + 2ms)
      pause_profiler(1s)
    }

    expect profiler.wait_for_exit(1m) == 0
    expect profiler.stderr() == ""
  })
}

type MsBeforeTimeout = Int where 2 <= it <= 990
type MsAfterTimeout = Int where 0 <= it <= 1000
type StatusCount = Int where 0 <= it <= 8

test "an announcement within the timeout counts, whatever is before it and however late it's read" (
  early: MsBeforeTimeout,
  late: MsAfterTimeout,
  statuses: StatusCount,
) {
  ready = each(`"notify"`, `"exit"`, `{"prints": "up"}`)
  with_scooter(() => {
    write_lone_service(ready)
    noise = "x".repeat(8000 * statuses)
    Exec.register("bus", Script {
      steps: [:sleep(999ms), :stdout("{noise}up"), :sleep(if ready == `"exit"` { 0s } else { 1h })],
    })

    profiler = start_command("one.json -n 1 --timeout 1s --interval 200ms")
    _ = tasks.sleep(1s - 1ms * early)
    scenarios.main_host().pause(1ms * (early + late))
    if ready == `"notify"` { notify_after_statuses(statuses) }
    expect profiler.wait_for_exit(1m) == 0
  })
}

fn notify_after_statuses(count: Int) {
  for _ in 0..count { notify("STATUS=loading") }
  notify("READY=1")
}

test "an announcement just after an exit counts, however late it's read" {
  with_scooter(() => {
    write_lone_service(`"notify"`)
    Exec.register("bus", Script {})
    profiler = start_command("one.json -n 1")
    _ = tasks.sleep(50ms)
    scenarios.main_host().pause(1s)
    notify_after_statuses(3)
    expect profiler.wait_for_exit(1m) == 0
  })
}

type PauseMs = Int where 1 <= it <= 3000

test "a service or reset that's never ready times out, with half a second at most for each pause" (
  pauses: [PauseMs; 2],
) {
  (name, extra): (Str, Str) = each(("a", ""), ("reset", `"reset": ["bus"],`))
  interval = each("200ms", "1h")
  with_scooter(() => {
    write_lone_service(`"exit"`, extra)
    profiler = start_command("one.json --timeout 1500ms --interval {interval}")
    var counted = 0s
    for ms in pauses {
      _ = tasks.sleep(101ms)
      pause_profiler(1ms * ms)
      counted += 101ms + min(1ms * ms, 500ms)
    }

    // A hold-up is measured from the profiler's last look at the clock, up to 50 ms before it.
    _ = tasks.sleep(1499ms - counted)
    expect profiler.stderr() == ""
    _ = tasks.sleep(120ms)
    expect profiler.stderr().contains("whylate: {name} wasn't ready within 1.5s\n")
    expect profiler.wait_for_exit(1m) == 1
  })
}

const last_ready_at = 195ms
type MsOfWatch = Int where 0 <= it <= 100

test "any service that fails within 100 ms of the last ready signal gets a warning, which is saved" (
  ms: MsOfWatch,
) {
  (name, startup, ready_at): (Str, Duration, Duration) =
    each(("bus", 32ms, 32ms), ("dashboard", 51ms, 155ms), ("radio", 163ms, last_ready_at))
  lifetime = last_ready_at - ready_at + 1ms * ms
  with_scooter(() => {
    Exec.register_once(name, Script {
      code: 1,
      steps: [:sleep(startup), :stdout("up"), :sleep(lifetime), :stdout("x".repeat(70_000))],
    })

    expected = CommandResult {
      stdout: scooter_report,
      stderr: "whylate: warning: {name} failed after it was ready\n",
    }

    expect run_command("scooter.json --save boot.json") == expected
    expect run_command("--replay boot.json") == expected
  })
}

test "the cleanup waits 100 ms after the last ready signal, or until every service has ended" {
  lifetime = each(0ms, 30ms, 102ms, 1h)
  with_scooter(() => {
    Exec.register("bus", Script { steps: [:sleep(32ms), :stdout("up")] })
    Exec.register("dashboard", Script { steps: [:stdout("up")] })
    Exec.register("radio", Script { steps: [:sleep(163ms), :stdout("up"), :sleep(lifetime)] })
    profiler = start_command("scooter.json -n 1")
    _ = tasks.sleep(1ms)
    Exec.orphans.push(Orphan { pid: 11, is_running: true })
    _ = tasks.sleep(last_ready_at + min(lifetime, 100ms) - 2ms)
    expect Exec.signals.is_empty()
    _ = tasks.sleep(2ms)
    expect Exec.signals.has(:term)
    expect profiler.wait_for_exit(1m) == 0 and profiler.stderr() == ""
  })
}

test "a pause after the last ready signal isn't a hold-up, and doesn't hide a failure" {
  with_scooter(() => {
    Exec.register_once("radio", Script {
      code: 1,
      steps: [:sleep(163ms), :stdout("up"), :sleep(50ms)],
    })

    profiler = start_command("scooter.json")
    _ = tasks.sleep(last_ready_at + 10ms)
    pause_profiler(1s)
    expect profiler.wait_for_exit(1m) == 0 and profiler.stdout() == scooter_report
    expect profiler.stderr() == "whylate: warning: radio failed after it was ready\n"
  })
}

// Startups are drawn from two lengths, so that the report has ties to break.
data DrawnRun { is_slow: Bool, fails_after_ms: u8? }

test "a replay prints the saved run's report and warnings" (
  starts: [[DrawnRun; 3]; 2],
  is_held_up: Bool,
) {
  with_scooter(() => {
    for drawn in starts {
      for at, name in ["dashboard", "bus", "radio"] {
        startup = if drawn[at].is_slow { 104ms } else { 0ms }
        lifetime = drawn[at].fails_after_ms.map(ms => 1ms * Int(ms)) else 1h
        Exec.register_once(name, Script {
          code: 1,
          steps: [:sleep(startup), :stdout("up"), :sleep(lifetime)],
        })
      }
    }

    profiler = start_command("scooter.json -n 2 --save boot.json")
    wait_for_launch("maps", 2)
    if is_held_up { pause_profiler(1s) }
    expect profiler.wait_for_exit(1m) == 0
    expect run_command("--replay boot.json")
      == CommandResult { stdout: profiler.stdout(), stderr: profiler.stderr() }
  })
}

test "saving replaces the file, and doesn't change the report" {
  with_scooter(() => {
    write_file("boot.json", "earlier")
    expect run_command("scooter.json --save boot.json") == CommandResult { stdout: scooter_report }
    expect run_command("boot.json --replay") == CommandResult { stdout: scooter_report }
  })
}

test "a run that fails or is interrupted leaves the file as it was" {
  with_scooter(() => {
    write_file("boot.json", "earlier")
    profiler = start_command("scooter.json --save boot.json")
    wait_for_launch("dashboard", 3)
    profiler.signal(:int)
    expect profiler.wait_for_exit(1m) == 130

    Exec.register("maps", Script { code: 4 })
    Exec.register_once("maps", Script {})
    expect run_command("scooter.json --save boot.json").exit_code == 1
    expect run_command("scooter.json --save new.json").exit_code == 1
    expect read_file("boot.json") == "earlier" and read_file("new.json") is none
  })
}

test "a failed write leaves the file as it was, and still prints the report" {
  with_scooter(() => {
    write_file("boot.json", "earlier")
    scenarios.main_host().edit_disk(disk => disk.free_bytes = 100)
    run = run_command("scooter.json --save boot.json")
    expect run.exit_code == 101 and run.stdout == scooter_report
    expect run.stderr.starts_with("whylate: the recording wasn't saved")
    expect read_file("boot.json") == "earlier"
  })
}

test "a time that's too long for a recording is a failed write" {
  with_scooter(() => {
    Exec.register("bus", Script { steps: [:stdout("up")] })
    profiler = start_command("scooter.json -n 1 --timeout 999h --save boot.json")
    wait_for_launch("maps", 1)
    pause_profiler(300h)
    expect profiler.wait_for_exit(1m) == 101
    expect profiler.stdout().starts_with("dashboard was ready") and read_file("boot.json") is none
    expect profiler.stderr().contains("over 10^12 microseconds")
  })
}

test "saving over the list is refused" {
  name = each("scooter.json", "./scooter.json")
  with_scooter(() => {
    expect run_command("scooter.json --save {name}")
      == CommandResult { exit_code: 2, stderr: "whylate: --save would overwrite the list\n" }
    expect Exec.calls.is_empty() and read_file("scooter.json") == scooter
  })
}

test "a live run that misses its goal still saves, and a failed write outranks the miss" {
  (file, exit_code): (Str, Int) = each(("boot.json", 3), ("missing/boot.json", 101))
  ending = "\nGoal of 100.0 ms: met in 0 of 3 starts\nservice    over by\nmaps          55.0\ndashboard     55.0\n"
  with_scooter(() => {
    run = run_command("scooter.json --goal 100ms --save {file}")
    expect run.exit_code == exit_code and run.stdout == scooter_report + ending
    expect (read_file(file) is not none) == (exit_code == 3)
  })
}

// In the first start, maps takes three seconds more than usual.
fn run_with_odd_start(arguments: Str) -> CommandResult {
  Exec.register_once("maps", Script { steps: [:sleep(3104ms)] })
  run_command("scooter.json {arguments}")
}

test "a live run gives medians, even if its recording can't be saved" {
  (saving, exit_code): (Str, Int) = each(("", 0), ("--save missing/boot.json", 101))
  expected = scooter_report.replace("mean", "median").replace("to 155.0", "to 3155.0")
  with_scooter(() => {
    run = run_with_odd_start("--median {saving}")
    expect run.exit_code == exit_code
    expect run.stdout.words().list() == expected.words().list()
  })
}

test "--median doesn't change what's saved, the warnings or the exit code" {
  with_scooter(() => {
    Exec.register("bus", Script { code: 1, steps: [:sleep(32ms), :stdout("up"), :sleep(9ms)] })
    by_means = run_with_odd_start("-n 2 --goal 1s --save means.json")
    by_medians = run_with_odd_start("-n 2 --goal 1s --save medians.json --median")
    expect by_means.exit_code == 3 and by_medians.exit_code == 3
    expect by_medians.stderr == by_means.stderr and by_means.stderr.contains("bus failed")
    expect read_file("medians.json") == read_file("means.json")
    expect run_command("--replay medians.json --goal 1s") == by_means
    expect run_command("--replay medians.json --goal 1s --median") == by_medians
  })
}
