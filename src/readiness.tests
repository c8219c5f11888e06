import exec { FakeExec, FakeStreams, Script, Scripts }
import semaphore
import sim
import unix { FakeProcess }
import ./fake_machine
import ./heartbeat { Beats, Heartbeat }
import ./launches { Launched, Launches }
import ./plan { ReadySignal, Service }
import ./turns { Turns }

with Exec, Scripts = FakeExec.new(),
  Net = FakeStreams.new(),
  Launched = Launches(),
  Process, ProcessControl = FakeProcess.new(),
  Heartbeat = Beats(),
  Turns = semaphore.Semaphore.new(1),
  Fs, Disk, FileInfo, FileControl = fake_machine.disk_with_proc()

fn profile_script(ready: ReadySignal, script: Script) -> Breakdown {
  sim.set_max_delay(0ms)
  Exec.register("maps", script)
  launch = launches.launch(Service { name: "maps", command: ["maps"], ready })
  profile(launch, launch.at, Timing { interval: 10ms, timeout: 1s }).startup
}

test "a service is sampled until it exits" {
  expect profile_script(:exit, Script { steps: [:sleep(105ms)] })
    == Breakdown { computing: 3000, queueing: 2000, sleep: 100_000 }
}

test "a marker is noticed at once, even in pieces and on standard error" {
  script = Script { steps: [:stdout("tiles lo"), :sleep(33ms), :stderr("aded\n"), :sleep(1h)] }
  expect profile_script(:prints("tiles loaded"), script).total() == 33_000
}

test "a marker is found in the middle of long output, just before an exit" {
  noise = "x".repeat(100_000)
  script = Script { steps: [:sleep(7ms), :stdout("{noise}up{noise}")] }
  expect profile_script(:prints("up"), script).total() == 7000
}

test "a marker that's longer than the kept output is found in pieces" {
  half = "x".repeat(3000)
  script = Script { steps: [:stdout("<{half}"), :sleep(33ms), :stdout("{half}>"), :sleep(1h)] }
  expect profile_script(:prints("<{half}{half}>"), script).total() == 33_000
}

test "an exit is no substitute for the marker" {
  expect profile_script(:prints("up"), Script {}) fails NotReady { reason: :ended(:exited(0)), .. }
}

test "a failure has the service's last words" {
  expect profile_script(:exit, Script { code: 3, steps: [:stderr("no card\n")] }) fails NotReady {
    service: "maps",
    reason: :ended(:exited(3)),
    last_words: "no card",
  }
}

test "a service that's never ready times out" {
  expect profile_script(:exit, Script { steps: [:sleep(1h)] }) fails NotReady {
    reason: :timed_out(_),
    ..,
  }
}

test "a command that isn't a program fails" {
  expect profile_script(:exit, Script { runnable: false }) fails NotReady {
    reason: :not_a_program,
    ..,
  }
}

test "a thread that can't be sampled isn't reported as idle" {
  Fs.files.clear()
  expect profile_script(:exit, Script {}) fails NotReady { reason: :not_sampled(_), .. }
}

test "a service that has exited is gone while its announcement is still awaited" {
  script = Script { code: each(0, 1), steps: [:sleep(5ms)] }
  _ = tasks.all(
    () => {
      expect profile_script(:prints("up"), script) fails NotReady { .. }
    },
    () => {
      _ = tasks.sleep(6ms)
      expect Launched.children().map(child => Exec.pid(child)) == [0]
    },
  )
}
