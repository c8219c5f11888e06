// Helpers for tests that run the real main with fake services and simulated time. The scripts in
// test/ use real ones.
import exec { Script }
import net
import sim
import tasks
import server/scenarios { write_file }
import ./fake_machine
import ./main

with scenarios

pub const scooter = `
  {"screen": "dashboard", "services": [
    {"name": "dashboard", "command": ["dashboard"], "after": ["bus", "maps"],
      "ready": {"prints": "up"}},
    {"name": "bus", "command": ["bus"], "ready": {"prints": "up"}},
    {"name": "maps", "command": ["maps"], "ready": "exit"},
    {"name": "radio", "command": ["radio"], "after": ["bus"], "ready": {"prints": "up"}}
  ]}
  `

pub fn with_scooter(scene: fn()) {
  scenarios.run(main.main, autostart: false, files: [("scooter.json", scooter)], () => {
    sim.set_max_delay(0ms)
    for (path, contents) in fake_machine.proc_files() { write_file(path, contents) }
    for (name, startup) in [("dashboard", 51ms), ("bus", 32ms), ("radio", 163ms)] {
      Exec.register(name, Script { steps: [:sleep(startup), :stdout("up"), :sleep(1h)] })
    }

    Exec.register("maps", Script { steps: [:sleep(104ms)] })
    scene()
  })
}

// When the radio is ready, which is after all the others.
pub const last_ready_at = 195ms

pub const scooter_report = """
  dashboard was ready after 155.0 ms (the mean of 3 starts, from 155.0 to 155.0).

  Deciding chain in 3 of 3 starts: maps -> dashboard

  Where the time went (mean, in ms)
  service    startup  computing  queueing  storage  sleep  unexplained
  bus           32.0        3.0       2.0      0.0   27.0          0.0
  maps         104.0        3.0       2.0      0.0   99.0          0.0
  dashboard     51.0        3.0       2.0      0.0   46.0          0.0
  radio        163.0        3.0       2.0      0.0  158.0          0.0

  Where to save (in ms; a saving is what the screen gains if that service alone takes no time)
  service    on the chain  least slack  mean slack  mean saving
  bus              0 of 3         72.0        72.0          0.0
  maps             3 of 3          0.0         0.0         72.0
  dashboard        3 of 3          0.0         0.0         51.0
  radio            0 of 3   not needed  not needed          0.0

  Timeline (mean, in ms; # was on a reported chain)
  service    ready at
  bus            32.0  |-------                                 |
  maps          104.0  |######################                  |
  dashboard     155.0  |                     ###########        |
  radio         195.0  |      ----------------------------------|

  """

// cold.json is the scooter with a `reset`, which runs `sync`.
pub fn write_scooter_with_reset(reset_time: Duration) {
  write_file("cold.json", scooter.replace(`"screen"`, `"reset": ["sync"], "screen"`))
  Exec.register("sync", Script { steps: [:sleep(reset_time)] })
}

// one.json has just the service `a`, which runs `bus`. `extra` is any other fields of the list.
pub fn write_lone_service(ready: Str, extra: Str = "") {
  service = `{"name": "a", "command": ["bus"], "ready": READY}`.replace("READY", ready)
  write_file("one.json", "\{{extra} \"screen\": \"a\", \"services\": [{service}]}")
}

// Sends a message for the service that was launched first.
pub fn notify(message: Str) {
  :ok(socket) = Datagrams.open(:local) else panic("there's no socket")
  address = net.any_named_socket(Exec.start_settings[0].settings[0].value)
  expect Datagrams.send_path(socket, address, message) is :sent
}

// Returns within a millisecond of the program's launch in that start.
pub fn wait_for_launch(program: Str, number: Int) {
  while Exec.calls.count(words => words[0] == program) < number { _ = tasks.sleep(1ms) }
}

pub fn pause_profiler(time: Duration) {
  scenarios.main_host().pause(time)
  _ = tasks.sleep(time)
}
