// These run the real main on recordings.
import server/scenarios { CommandResult, run_command, write_file }
import ./main

with scenarios

const scooter = `
  {"list": {"screen": "dashboard", "reset": ["false"], "services": [
    {"name": "storage", "command": ["./storage"], "after": [], "ready": "notify"},
    {"name": "can-bus", "command": ["./can-bus"], "after": [], "ready": "notify"},
    {"name": "battery", "command": ["./battery"], "after": ["can-bus"], "ready": "notify"},
    {"name": "maps", "command": ["./maps"], "after": ["storage"], "ready": "notify"},
    {"name": "gps", "command": ["./gps"], "after": ["maps"], "ready": "notify"},
    {"name": "telemetry", "command": ["./telemetry"], "after": ["storage"], "ready": "notify"},
    {"name": "dashboard", "command": ["./dashboard"], "after": ["battery", "gps"],
      "ready": "notify"}
  ]}, "starts": [
    {"times": {
      "storage": {"computing": 500000, "storage": 1000000},
      "can-bus": {"computing": 100040, "sleep": 1200070},
      "battery": {"sleep": 2500000},
      "maps": {"computing": 3500000, "queueing": 2000000, "storage": 700000},
      "gps": {"computing": 30000, "sleep": 3000000, "unexplained": 30},
      "telemetry": {"computing": 2000000, "queueing": 2000000, "sleep": 1000000},
      "dashboard": {"computing": 800000}
    }},
    {"times": {
      "storage": {"computing": 500000, "storage": 900000},
      "can-bus": {"computing": 100040, "sleep": 1200070},
      "battery": {"sleep": 9000000},
      "maps": {"computing": 3500000, "queueing": 2000000, "storage": 700000},
      "gps": {"computing": 30000, "sleep": 1000000, "unexplained": 30},
      "telemetry": {"computing": 2000000, "queueing": 2000000, "sleep": 1000000},
      "dashboard": {"computing": 800000}
    }, "held_up": true},
    {"times": {
      "storage": {"computing": 500000, "storage": 1100000},
      "can-bus": {"computing": 100040, "sleep": 1200070},
      "battery": {"sleep": 2600000},
      "maps": {"computing": 3500000, "queueing": 2000000, "storage": 700000},
      "gps": {"computing": 30000, "sleep": 3400000, "unexplained": 30},
      "telemetry": {"computing": 2000000, "queueing": 2000000, "sleep": 1000000},
      "dashboard": {"computing": 800000}
    }, "failed": ["telemetry"]}
  ]}
  `

const scooter_report = """
  dashboard was ready after 11553.3 ms (the mean of 3 starts, from 11100.1 to 12030.0).

  Deciding chain in 2 of 3 starts: storage -> maps -> gps -> dashboard
  Deciding chain in 1 of 3 starts: can-bus -> battery -> dashboard

  Where the time went (mean, in ms)
  service    startup  computing  queueing  storage   sleep  unexplained
  can-bus     1300.1      100.0       0.0      0.0  1200.1          0.0
  storage     1500.0      500.0       0.0   1000.0     0.0          0.0
  battery     4700.0        0.0       0.0      0.0  4700.0          0.0
  telemetry   5000.0     2000.0    2000.0      0.0  1000.0          0.0
  maps        6200.0     3500.0    2000.0    700.0     0.0          0.0
  gps         2496.6       30.0       0.0      0.0  2466.6          0.0
  dashboard    800.0      800.0       0.0      0.0     0.0          0.0

  Where to save (in ms; a saving is what the screen gains if that service alone takes no time)
  service    on the chain  least slack  mean slack  mean saving
  can-bus          1 of 3          0.0      4753.2        433.3
  storage          2 of 3          0.0       556.6       1033.3
  battery          1 of 3          0.0      4753.2        556.6
  telemetry        0 of 3   not needed  not needed          0.0
  maps             2 of 3          0.0       556.6       4133.3
  gps              2 of 3          0.0       556.6       2153.3
  dashboard        3 of 3          0.0         0.0        800.0

  Timeline (mean, in ms; # was on a reported chain)
  service    ready at
  can-bus      1300.1  |#####                                   |
  storage      1500.0  |######                                  |
  battery      6000.1  |    #################                   |
  telemetry    6500.0  |     ------------------                 |
  maps         7700.0  |     ######################             |
  gps         10196.6  |                          ##########    |
  dashboard   11553.3  |                                     ###|

  """

const scooter_warnings = """
  whylate: warning: the profiler was held up during start 2, so that start's times and chain may be wrong
  whylate: warning: telemetry failed after it was ready

  """

fn replay(recording: Str, options: Str = "") -> CommandResult {
  var outcome = CommandResult {}
  scenarios.run(main.main, autostart: false, () => {
    write_file("boot.json", recording)
    outcome = run_command("--replay boot.json {options}")
    expect Exec.calls.is_empty()
  })

  outcome
}

fn is_refusal(outcome: CommandResult, reason: Str) -> Bool {
  outcome.exit_code == 2
    and outcome.stdout == ""
    and outcome.stderr.contains(reason)
    and not outcome.stderr.contains("warning")
}

test "a replay prints the recording's report and warnings" {
  expect replay(scooter) == CommandResult { stdout: scooter_report, stderr: scooter_warnings }
}

test "of two tied prerequisites, the chain has the first in `after`, and neither saves anything" {
  tied = `
    {"list": {"screen": "ui", "services": [
      {"name": "bus", "command": ["false"], "after": [], "ready": "exit"},
      {"name": "maps", "command": ["false"], "after": [], "ready": "exit"},
      {"name": "ui", "command": ["false"], "after": ["maps", "bus"], "ready": "exit"}
    ]}, "starts": [{"times": {
      "bus": {"sleep": 300000},
      "maps": {"computing": 100000, "storage": 200000},
      "ui": {"computing": 100000}
    }}]}
    `
  expected = """
    ui was ready after 400.0 ms.

    Deciding chain in 1 of 1 start: maps -> ui

    Where the time went (mean, in ms)
    service  startup  computing  queueing  storage  sleep  unexplained
    bus        300.0        0.0       0.0      0.0  300.0          0.0
    maps       300.0      100.0       0.0    200.0    0.0          0.0
    ui         100.0      100.0       0.0      0.0    0.0          0.0

    Where to save (in ms; a saving is what the screen gains if that service alone takes no time)
    service  on the chain  least slack  mean slack  mean saving
    bus            0 of 1          0.0         0.0          0.0
    maps           1 of 1          0.0         0.0          0.0
    ui             1 of 1          0.0         0.0        100.0

    Timeline (mean, in ms; # was on a reported chain)
    service  ready at
    bus         300.0  |------------------------------          |
    maps        300.0  |##############################          |
    ui          400.0  |                             ###########|

    """
  expect replay(tied) == CommandResult { stdout: expected }
}

test "a replay refuses the options of a live run, even with their default values" {
  option = each("--starts 3", "-n 1", "--interval 5ms", "--timeout 60s", "--save new.json")
  expect is_refusal(replay(scooter, option), "--replay can't be used with")
}

test "a wrong recording is refused" {
  (right, wrong, reason) = each(
    (`"screen": "dashboard"`, `"screen": "radio"`, "the screen is radio"),
    (`"after": ["maps"]`, `"after": ["dashboard"]`, "cycle"),
    (`"reset"`, `"rest"`, "list"),
    (`"starts"`, `"version": 1, "starts"`, "boot.json"),
    (`"held_up"`, `"held"`, "starts[1]"),
    (`"sleep": 2600000`, `"idle": 2600000`, "starts[2]"),
    (`"battery": {"sleep": 2600000},`, "", "start 3 has no times for battery"),
    (`"battery": {"sleep": 2600000}`, `"battery": {}, "battery": {}`, "boot.json"),
    (`"battery": {"sleep": 2600000}`, `"battery": {}, "radio": {}`, "start 3 names radio"),
    (`"failed": ["telemetry"]`, `"failed": ["radio"]`, "start 3 names radio"),
  )
  expect is_refusal(replay(scooter.replace(right, wrong)), reason)
}

test "a later start that lacks a prerequisite's times is refused" {
  incomplete = `
    {"list": {"screen": "ui", "services": [
      {"name": "gps", "command": ["false"], "after": [], "ready": "exit"},
      {"name": "ui", "command": ["false"], "after": ["gps"], "ready": "exit"}
    ]}, "starts": [
      {"times": {"gps": {"sleep": 1000}, "ui": {"computing": 3000}}},
      {"times": {"ui": {"computing": 3000}}}
    ]}
    `
  expect is_refusal(replay(incomplete), "start 2 has no times for gps")
}

test "a recording with no starts is refused" {
  expect is_refusal(replay(scooter.cut_text(`"starts"`).0 + `"starts": []}`), "can't be empty")
}

test "a time is a whole number from 0 to 10^12" {
  category = each("computing", "queueing", "storage", "sleep", "unexplained")
  (time, exit_code) = each(
    ("0", 0),
    ("1000000000000", 0),
    ("1000000000001", 2),
    ("-1", 2),
    ("1.5", 2),
    (`"1"`, 2),
    ("null", 2),
  )
  expect replay(scooter.replace(`"sleep": 2600000`, "\"{category}\": {time}")).exit_code
    == exit_code
}

const parallel = `
  {"list": {"screen": "ui", "services": [
    {"name": "a", "command": ["./a"], "after": [], "ready": "notify"},
    {"name": "b", "command": ["./b"], "after": [], "ready": "notify"},
    {"name": "ui", "command": ["./ui"], "after": ["a", "b"], "ready": "notify"}
  ]}, "starts": [{"times": {
    "a": {"sleep": 1000000}, "b": {"computing": 40000, "sleep": 950000}, "ui": {"computing": 100000}
  }}]}
  `

const parallel_cuts = "--cut a:sleep=300ms --cut b:sleep --cut a:sleep=200ms"

const parallel_prediction = """
  Prediction: 500.0 ms sooner than the measured 1100.0 ms.

  ui would be ready after 600.0 ms.

  Deciding chain in 1 of 1 start: a -> ui

  Where the time went (mean, in ms)
  service  startup  computing  queueing  storage  sleep  unexplained
  b           40.0       40.0       0.0      0.0    0.0          0.0
  a          500.0        0.0       0.0      0.0  500.0          0.0
  ui         100.0      100.0       0.0      0.0    0.0          0.0

  Where to save (in ms; a saving is what the screen gains if that service alone takes no time)
  service  on the chain  least slack  mean slack  mean saving
  b              0 of 1        460.0       460.0          0.0
  a              1 of 1          0.0         0.0        460.0
  ui             1 of 1          0.0         0.0        100.0

  Timeline (mean, in ms; # was on a reported chain)
  service  ready at
  b            40.0  |---                                     |
  a           500.0  |##################################      |
  ui          600.0  |                                 #######|

  """

test "cuts add up, and apply together" {
  expect replay(parallel, parallel_cuts) == CommandResult { stdout: parallel_prediction }
}

test "a cut takes no more than there is, and the label compares the printed means" {
  (options, gain) = each(
    ("--cut ui:computing=1h", "100.0"),
    ("--cut ui:computing=1us", "0.1"),
    ("--cut ui:computing=0s", "0.0"),
    ("--cut ui:sleep", "0.0"),
    ("--cut ui:computing=30000y ".repeat(20), "100.0"),
  )
  expect replay(parallel, options).stdout
    .starts_with("Prediction: {gain} ms sooner than the measured 1100.0 ms.\n\nui would be ready")
}

test "a name may contain colons, an equals sign or a category" {
  renamed = parallel.replace(`"ui"`, `"a:sleep=1s"`)
  expect replay(renamed, "--cut a:sleep=1s:computing=3ms").stdout.starts_with("Prediction: 3.0 ms")
  expect replay(renamed, "--cut a:sleep=1s").stdout.starts_with("Prediction: 10.0 ms")
}

test "a wrong cut is refused" {
  cut = each(
    "gps",
    "gps:",
    "radio:sleep",
    "gps:startup",
    "gps:sleep=",
    "gps:sleep=5",
    "gps:sleep=-1s",
    "gps:sleep=1.5us",
  )
  expect is_refusal(replay(scooter, "--cut {cut}"), "isn't SERVICE:CATEGORY")
}

const scooter_changes =
  "--cut gps:sleep=2s --cut maps:queueing --drop gps:maps --add gps:storage --add dashboard:maps"

const scooter_prediction = """
  Prediction: 3486.6 ms sooner than the measured 11553.3 ms.

  dashboard would be ready after 8066.7 ms (the mean of 3 starts, from 6500.0 to 11100.1).

  Deciding chain in 2 of 3 starts: storage -> maps -> dashboard
  Deciding chain in 1 of 3 starts: can-bus -> battery -> dashboard

  Where the time went (mean, in ms)
  service    startup  computing  queueing  storage   sleep  unexplained
  can-bus     1300.1      100.0       0.0      0.0  1200.1          0.0
  storage     1500.0      500.0       0.0   1000.0     0.0          0.0
  gps          830.0       30.0       0.0      0.0   800.0          0.0
  maps        4200.0     3500.0       0.0    700.0     0.0          0.0
  battery     4700.0        0.0       0.0      0.0  4700.0          0.0
  telemetry   5000.0     2000.0    2000.0      0.0  1000.0          0.0
  dashboard    800.0      800.0       0.0      0.0     0.0          0.0

  Where to save (in ms; a saving is what the screen gains if that service alone takes no time)
  service    on the chain  least slack  mean slack  mean saving
  can-bus          1 of 3          0.0      1266.5        433.3
  storage          2 of 3          0.0      1566.7       1033.3
  gps              0 of 3       2769.9      4936.6          0.0
  maps             2 of 3          0.0      1566.7       1266.5
  battery          1 of 3          0.0      1266.5       1566.7
  telemetry        0 of 3   not needed  not needed          0.0
  dashboard        3 of 3          0.0         0.0        800.0

  Timeline (mean, in ms; # was on a reported chain)
  service    ready at
  can-bus      1300.1  |#######                                 |
  storage      1500.0  |########                                |
  gps          2330.0  |       -----                            |
  maps         5700.0  |       ######################           |
  battery      6000.1  |      ########################          |
  telemetry    6500.0  |       --------------------------       |
  dashboard    8066.7  |                                    ####|

  """

test "cuts, drops and adds apply together, and the warnings stay" {
  expect replay(scooter, scooter_changes)
    == CommandResult { stdout: scooter_prediction, stderr: scooter_warnings }
}

const buses = `
  {"list": {"screen": "ui", "services": [
    {"name": "can", "command": ["./can"], "after": [], "ready": "notify"},
    {"name": "can:0", "command": ["./can:0"], "after": [], "ready": "notify"},
    {"name": "ui", "command": ["./ui"], "after": ["can"], "ready": "notify"}
  ]}, "starts": [{"times": {
    "can": {"sleep": 100090},
    "can:0": {"computing": 20000, "sleep": 400010},
    "ui": {"computing": 50000}
  }}]}
  `

test "an add can make the screen later" {
  expect replay(buses, "--add ui:can:0 --cut can:0:sleep=100ms").stdout == """
    Prediction: 220.0 ms later than the measured 150.0 ms.

    ui would be ready after 370.0 ms.

    Deciding chain in 1 of 1 start: can:0 -> ui

    Where the time went (mean, in ms)
    service  startup  computing  queueing  storage  sleep  unexplained
    can        100.0        0.0       0.0      0.0  100.0          0.0
    can:0      320.0       20.0       0.0      0.0  300.0          0.0
    ui          50.0       50.0       0.0      0.0    0.0          0.0

    Where to save (in ms; a saving is what the screen gains if that service alone takes no time)
    service  on the chain  least slack  mean slack  mean saving
    can            0 of 1        219.9       219.9          0.0
    can:0          1 of 1          0.0         0.0        219.9
    ui             1 of 1          0.0         0.0         50.0

    Timeline (mean, in ms; # was on a reported chain)
    service  ready at
    can         100.0  |-----------                             |
    can:0       320.0  |###################################     |
    ui          370.0  |                                  ######|

    """
}

test "a service doesn't inherit the prerequisites of one that it drops" {
  in_a_row = `
    {"list": {"screen": "ui", "services": [
      {"name": "storage", "command": ["false"], "after": [], "ready": "exit"},
      {"name": "maps", "command": ["false"], "after": ["storage"], "ready": "exit"},
      {"name": "ui", "command": ["false"], "after": ["maps"], "ready": "exit"}
    ]}, "starts": [{"times": {
      "storage": {"storage": 200000}, "maps": {"computing": 600000}, "ui": {"computing": 100000}
    }}]}
    `
  expected = """
    Prediction: 800.0 ms sooner than the measured 900.0 ms.

    ui would be ready after 100.0 ms.

    Deciding chain in 1 of 1 start: ui

    Where the time went (mean, in ms)
    service  startup  computing  queueing  storage  sleep  unexplained
    ui         100.0      100.0       0.0      0.0    0.0          0.0
    storage    200.0        0.0       0.0    200.0    0.0          0.0
    maps       600.0      600.0       0.0      0.0    0.0          0.0

    Where to save (in ms; a saving is what the screen gains if that service alone takes no time)
    service  on the chain  least slack  mean slack  mean saving
    ui             1 of 1          0.0         0.0        100.0
    storage        0 of 1   not needed  not needed          0.0
    maps           0 of 1   not needed  not needed          0.0

    Timeline (mean, in ms; # was on a reported chain)
    service  ready at
    ui          100.0  |#####                                   |
    storage     200.0  |----------                              |
    maps        800.0  |         -------------------------------|

    Goal of 100.0 ms: met in 1 of 1 start

    """
  expect replay(in_a_row, "--drop ui:maps --goal 100ms") == CommandResult { stdout: expected }
}

test "a wrong drop or add is refused" {
  change = each(
    "--drop gps",
    "--drop gps:storage",
    "--drop radio:maps",
    "--add gps:maps",
    "--add gps:radio",
    "--add radio:gps",
    "--drop gps:maps --add gps:maps",
    "--add gps:storage --drop gps:storage",
  )
  expect is_refusal(replay(scooter, change), "isn't SERVICE:PREREQUISITE")
}

test "a change is only ambiguous if two of its readings are valid" {
  unlinked = parallel.replace(`"b"`, `"a:a"`)
  expect is_refusal(replay(unlinked, "--add a:a:a"), "more than one way")

  // Here a:a needs a, so these two turn that around.
  linked = parallel.replace(`"ui"`, `"a:a"`)
  expect replay(linked, "--drop a:a:a --add a:a:a").stdout.starts_with("Prediction: 10.0 ms sooner")
}

test "an add that could link two services either way round is refused" {
  alike = `
    {"list": {"screen": "ui", "services": [
      {"name": "a", "command": ["false"], "after": [], "ready": "exit"},
      {"name": "a:a", "command": ["false"], "after": [], "ready": "exit"},
      {"name": "ui", "command": ["false"], "after": ["a", "a:a"], "ready": "exit"}
    ]}, "starts": [
      {"times": {"a": {"sleep": 1000}, "a:a": {"sleep": 2000}, "ui": {"computing": 3000}}}
    ]}
    `
  expect is_refusal(replay(alike, "--add a:a:a"), "more than one way")
}

test "changes are refused if together they leave a cycle" {
  change = each("--add storage:gps", "--add gps:gps", "--add gps:battery --add battery:gps")
  expect is_refusal(replay(scooter, change), "cycle")
}

test "a drop can break the cycle that an earlier add would make" {
  expect replay(scooter, "--add storage:gps --drop gps:maps").exit_code == 0
}

test "a start can meet the goal exactly, and the others' excesses are rounded up" {
  ending = """

    Goal of 11100.1 ms: met in 1 of 3 starts
    service    over by
    storage      930.0
    maps         930.0
    gps          930.0
    dashboard    930.0

    """
  expect replay(scooter, "--goal 11100110us")
    == CommandResult { exit_code: 3, stdout: scooter_report + ending, stderr: scooter_warnings }
  expect replay(scooter, "--goal 11100109us").stdout
    .contains("Goal of 11100.1 ms: met in 0 of 3 starts\nservice    over by\ncan-bus        0.1\n")
}

test "a goal that's met has no table" {
  expect replay(parallel, "{parallel_cuts} --goal 600ms")
    == CommandResult { stdout: "{parallel_prediction}\nGoal of 600.0 ms: met in 1 of 1 start\n" }
}

test "a prediction is judged by its changed starts" {
  ending = """

    Goal of 7000.0 ms: met in 2 of 3 starts
    service    over by
    can-bus     4100.2
    battery     4100.2
    dashboard   4100.2

    """
  expect replay(scooter, "{scooter_changes} --goal 7s")
    == CommandResult { exit_code: 3, stdout: scooter_prediction + ending, stderr: scooter_warnings }
}

test "a service that's off the deciding chain can still be over the goal" {
  expected = """
    ui was ready after 1100.0 ms.

    Deciding chain in 1 of 1 start: a -> ui

    Where the time went (mean, in ms)
    service  startup  computing  queueing  storage   sleep  unexplained
    b          990.0       40.0       0.0      0.0   950.0          0.0
    a         1000.0        0.0       0.0      0.0  1000.0          0.0
    ui         100.0      100.0       0.0      0.0     0.0          0.0

    Where to save (in ms; a saving is what the screen gains if that service alone takes no time)
    service  on the chain  least slack  mean slack  mean saving
    b              0 of 1         10.0        10.0          0.0
    a              1 of 1          0.0         0.0         10.0
    ui             1 of 1          0.0         0.0        100.0

    Timeline (mean, in ms; # was on a reported chain)
    service  ready at
    b           990.0  |------------------------------------    |
    a          1000.0  |#####################################   |
    ui         1100.0  |                                    ####|

    Goal of 600.0 ms: met in 0 of 1 start
    service  over by
    b          490.0
    a          500.0
    ui         500.0

    """
  expect replay(parallel, "--goal 600ms") == CommandResult { exit_code: 3, stdout: expected }
}

const odd_start = `
  {"list": {"screen": "ui", "services": [
    {"name": "db", "command": ["false"], "after": [], "ready": "exit"},
    {"name": "gps", "command": ["false"], "after": [], "ready": "exit"},
    {"name": "logger", "command": ["false"], "after": ["db"], "ready": "exit"},
    {"name": "ui", "command": ["false"], "after": ["db", "gps"], "ready": "exit"}
  ]}, "starts": [
    {"times": {
      "db": {"computing": 150000, "storage": 3000000, "sleep": 50000},
      "gps": {"computing": 20000, "queueing": 30000, "sleep": 600000},
      "logger": {"computing": 40000, "storage": 60000},
      "ui": {"computing": 200000, "storage": 100000}
    }},
    {"times": {
      "db": {"computing": 140000, "storage": 10000, "sleep": 50000},
      "gps": {"computing": 20000, "sleep": 570000},
      "logger": {"computing": 30000},
      "ui": {"computing": 190000}
    }},
    {"times": {
      "db": {"computing": 150000, "storage": 20000, "sleep": 50000},
      "gps": {"computing": 20000, "sleep": 580000},
      "logger": {"computing": 40000},
      "ui": {"computing": 200000}
    }}
  ]}
  `

const odd_start_medians = """
  ui was ready after 800.0 ms (the median of 3 starts, from 780.0 to 3500.0).

  Deciding chain in 2 of 3 starts: gps -> ui
  Deciding chain in 1 of 3 starts: db -> ui

  Where the time went (median, in ms)
  service  startup  computing  queueing  storage  sleep  unexplained
  db         220.0      150.0       0.0     20.0   50.0          0.0
  logger      40.0       40.0       0.0      0.0    0.0          0.0
  gps        600.0       20.0       0.0      0.0  580.0          0.0
  ui         200.0      200.0       0.0      0.0    0.0          0.0

  Where to save (in ms; a saving is what the screen gains if that service alone takes no time)
  service  on the chain  least slack  median slack  median saving
  db             1 of 3          0.0         380.0            0.0
  logger         0 of 3   not needed    not needed            0.0
  gps            2 of 3          0.0           0.0          380.0
  ui             3 of 3          0.0           0.0          200.0

  Timeline (median, in ms; # was on a reported chain)
  service  ready at
  db          220.0  |###########                             |
  logger      260.0  |          ---                           |
  gps         600.0  |##############################          |
  ui          800.0  |                             ###########|

  """

test "with --median, one odd start doesn't spoil the report" {
  expect replay(odd_start, "--median") == CommandResult { stdout: odd_start_medians }
}

test "without --median, the odd start counts toward the means" {
  expected = """
    ui was ready after 1693.3 ms (the mean of 3 starts, from 780.0 to 3500.0).

    Deciding chain in 2 of 3 starts: gps -> ui
    Deciding chain in 1 of 3 starts: db -> ui

    Where the time went (mean, in ms)
    service  startup  computing  queueing  storage  sleep  unexplained
    gps        613.3       20.0      10.0      0.0  583.3          0.0
    db        1206.6      146.6       0.0   1010.0   50.0          0.0
    logger      56.6       36.6       0.0     20.0    0.0          0.0
    ui         230.0      196.6       0.0     33.4    0.0          0.0

    Where to save (in ms; a saving is what the screen gains if that service alone takes no time)
    service  on the chain  least slack  mean slack  mean saving
    gps            2 of 3          0.0       850.0        256.6
    db             1 of 3          0.0       256.6        850.0
    logger         0 of 3   not needed  not needed          0.0
    ui             3 of 3          0.0         0.0        230.0

    Timeline (mean, in ms; # was on a reported chain)
    service  ready at
    gps         613.3  |###############                         |
    db         1206.6  |#############################           |
    logger     1263.3  |                            --          |
    ui         1693.3  |                                  ######|

    """
  expect replay(odd_start) == CommandResult { stdout: expected }
}

test "with --median, the odd start still misses the goal" {
  ending = """

    Goal of 1000.0 ms: met in 2 of 3 starts
    service  over by
    db        2500.0
    ui        2500.0

    """
  expect replay(odd_start, "--median --goal 1s")
    == CommandResult { exit_code: 3, stdout: odd_start_medians + ending }
}

test "a prediction can give medians" {
  expected = """
    Prediction: 300.0 ms sooner than the measured 800.0 ms.

    ui would be ready after 500.0 ms (the median of 3 starts, from 480.0 to 3500.0).

    Deciding chain in 2 of 3 starts: gps -> ui
    Deciding chain in 1 of 3 starts: db -> ui

    Where the time went (median, in ms)
    service  startup  computing  queueing  storage  sleep  unexplained
    db         220.0      150.0       0.0     20.0   50.0          0.0
    logger      40.0       40.0       0.0      0.0    0.0          0.0
    gps        300.0       20.0       0.0      0.0  280.0          0.0
    ui         200.0      200.0       0.0      0.0    0.0          0.0

    Where to save (in ms; a saving is what the screen gains if that service alone takes no time)
    service  on the chain  least slack  median slack  median saving
    db             1 of 3          0.0          80.0            0.0
    logger         0 of 3   not needed    not needed            0.0
    gps            2 of 3          0.0           0.0           80.0
    ui             3 of 3          0.0           0.0          200.0

    Timeline (median, in ms; # was on a reported chain)
    service  ready at
    db          220.0  |##################                      |
    logger      260.0  |                 ----                   |
    gps         300.0  |########################                |
    ui          500.0  |                       #################|

    """
  expect replay(odd_start, "--cut gps:sleep=300ms --median") == CommandResult { stdout: expected }
}

const four_starts = `
  {"list": {"screen": "ui", "services": [
    {"name": "bus", "command": ["false"], "after": [], "ready": "exit"},
    {"name": "ui", "command": ["false"], "after": ["bus"], "ready": "exit"}
  ]}, "starts": [
    {"times": {"bus": {"sleep": 400000}, "ui": {"computing": 80000}}},
    {"times": {"bus": {"sleep": 100000}, "ui": {"computing": 50000}}},
    {"times": {"bus": {"sleep": 900000}, "ui": {"computing": 70000}}},
    {"times": {"bus": {"sleep": 200000}, "ui": {"computing": 60000}}}
  ]}
  `

test "the median of an even number of starts is the lower middle one" {
  expected = """
    ui was ready after 260.0 ms (the median of 4 starts, from 150.0 to 970.0).

    Deciding chain in 4 of 4 starts: bus -> ui

    Where the time went (median, in ms)
    service  startup  computing  queueing  storage  sleep  unexplained
    bus        200.0        0.0       0.0      0.0  200.0          0.0
    ui          60.0       60.0       0.0      0.0    0.0          0.0

    Where to save (in ms; a saving is what the screen gains if that service alone takes no time)
    service  on the chain  least slack  median slack  median saving
    bus            4 of 4          0.0           0.0          200.0
    ui             4 of 4          0.0           0.0           60.0

    Timeline (median, in ms; # was on a reported chain)
    service  ready at
    bus         200.0  |###############################         |
    ui          260.0  |                              ##########|

    """
  expect replay(four_starts, "--median") == CommandResult { stdout: expected }
}

const uneven_chain = `
  {"list": {"screen": "ui", "services": [
    {"name": "a", "command": ["false"], "after": [], "ready": "exit"},
    {"name": "b", "command": ["false"], "after": ["a"], "ready": "exit"},
    {"name": "c", "command": ["false"], "after": [], "ready": "exit"},
    {"name": "ui", "command": ["false"], "after": ["b", "c"], "ready": "exit"}
  ]}, "starts": [
    {"times": {
      "a": {"sleep": 500000},
      "b": {"computing": 100000},
      "c": {"storage": 150000},
      "ui": {"computing": 50000}
    }, "held_up": true},
    {"times": {
      "a": {"sleep": 100000},
      "b": {"computing": 400000},
      "c": {"storage": 180000},
      "ui": {"computing": 50000}
    }},
    {"times": {
      "a": {"sleep": 110000},
      "b": {"computing": 120000},
      "c": {"storage": 300000},
      "ui": {"computing": 50000}
    }}
  ]}
  `

test "a ready time has its own median, which isn't a sum of median startups" {
  expected = """
    ui was ready after 550.0 ms (the median of 3 starts, from 350.0 to 650.0).

    Deciding chain in 2 of 3 starts: a -> b -> ui
    Deciding chain in 1 of 3 starts: c -> ui

    Where the time went (median, in ms)
    service  startup  computing  queueing  storage  sleep  unexplained
    a          110.0        0.0       0.0      0.0  110.0          0.0
    c          180.0        0.0       0.0    180.0    0.0          0.0
    b          120.0      120.0       0.0      0.0    0.0          0.0
    ui          50.0       50.0       0.0      0.0    0.0          0.0

    Where to save (in ms; a saving is what the screen gains if that service alone takes no time)
    service  on the chain  least slack  median slack  median saving
    a              2 of 3          0.0           0.0          100.0
    c              1 of 3          0.0         320.0            0.0
    b              2 of 3          0.0           0.0          100.0
    ui             3 of 3          0.0           0.0           50.0

    Timeline (median, in ms; # was on a reported chain)
    service  ready at
    a           110.0  |########                                |
    c           180.0  |##############                          |
    b           500.0  |                           ##########   |
    ui          550.0  |                                    ####|

    """
  warning = "whylate: warning: the profiler was held up during start 1, so that start's times and chain may be wrong\n"
  expect replay(uneven_chain, "--median") == CommandResult { stdout: expected, stderr: warning }
}

test "category medians that come to more than the median startup are printed so that they add up" {
  varied = `
    {"list": {"screen": "ui", "services": [
      {"name": "ui", "command": ["false"], "after": [], "ready": "exit"}
    ]}, "starts": [
      {"times": {"ui": {"computing": 60000, "sleep": 60000}}},
      {"times": {"ui": {"computing": 50000, "storage": 10000, "sleep": 55000}}},
      {"times": {"ui": {"computing": 100000}}},
      {"times": {"ui": {"sleep": 100000}}},
      {"times": {"ui": {"computing": 70000, "sleep": 70000}}}
    ]}
    `
  expected = """
    ui was ready after 115.0 ms (the median of 5 starts, from 100.0 to 140.0).

    Deciding chain in 5 of 5 starts: ui

    Where the time went (median, in ms)
    service  startup  computing  queueing  storage  sleep  unexplained
    ui         115.0       60.0       0.0      0.0   55.0          0.0

    Where to save (in ms; a saving is what the screen gains if that service alone takes no time)
    service  on the chain  least slack  median slack  median saving
    ui             5 of 5          0.0           0.0          115.0

    Timeline (median, in ms; # was on a reported chain)
    service  ready at
    ui          115.0  |########################################|

    """
  expect replay(varied, "--median") == CommandResult { stdout: expected }
}

const unneeded_bus = `
  {"list": {"screen": "ui", "services": [
    {"name": "bus", "command": ["false"], "after": [], "ready": "exit"},
    {"name": "ui", "command": ["false"], "after": [], "ready": "exit"}
  ]}, "starts": [
    {"times": {"bus": {"sleep": 30090}, "ui": {"computing": 100099}}},
    {"times": {"bus": {"sleep": 900000}, "ui": {"computing": 100010}}},
    {"times": {"bus": {"sleep": 30020}, "ui": {"computing": 100190}}}
  ]}
  `

test "a prediction's label compares the printed medians" {
  expected = """
    Prediction: 30.2 ms later than the measured 100.0 ms.

    ui would be ready after 130.2 ms (the median of 3 starts, from 130.1 to 1000.0).

    Deciding chain in 3 of 3 starts: bus -> ui

    Where the time went (median, in ms)
    service  startup  computing  queueing  storage  sleep  unexplained
    bus         30.0        0.0       0.0      0.0   30.0          0.0
    ui         100.0      100.0       0.0      0.0    0.0          0.0

    Where to save (in ms; a saving is what the screen gains if that service alone takes no time)
    service  on the chain  least slack  median slack  median saving
    bus            3 of 3          0.0           0.0           30.0
    ui             3 of 3          0.0           0.0          100.0

    Timeline (median, in ms; # was on a reported chain)
    service  ready at
    bus          30.0  |##########                              |
    ui          130.2  |         ###############################|

    """
  expect replay(unneeded_bus, "--median --add ui:bus") == CommandResult { stdout: expected }
}

const one_start = `
  {"list": {"screen": "ui", "services": [
    {"name": "ui", "command": ["false"], "after": [], "ready": "exit"}
  ]}, "starts": [
    {"times": {"ui": {"computing": 12500, "sleep": 30000}}}
  ]}
  `

test "a single start is its own median" {
  expected = """
    ui was ready after 42.5 ms.

    Deciding chain in 1 of 1 start: ui

    Where the time went (median, in ms)
    service  startup  computing  queueing  storage  sleep  unexplained
    ui          42.5       12.5       0.0      0.0   30.0          0.0

    Where to save (in ms; a saving is what the screen gains if that service alone takes no time)
    service  on the chain  least slack  median slack  median saving
    ui             1 of 1          0.0           0.0           42.5

    Timeline (median, in ms; # was on a reported chain)
    service  ready at
    ui           42.5  |########################################|

    Goal of 50.0 ms: met in 1 of 1 start

    """
  expect replay(one_start, "--median --goal 50ms") == CommandResult { stdout: expected }
}

test "with --median, the goal's table is in the other tables' order" {
  expect replay(odd_start, "--median --goal 500ms").stdout
    .ends_with("service  over by\ndb        3000.0\ngps        450.0\nui        3000.0\n")
}
