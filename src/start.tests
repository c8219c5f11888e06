import exec { FakeChildren, FakeExec, FakeStreams, Script, Scripts }
import sim
import unix { Children, FakeProcess }
import ./drawn_needs
import ./fake_machine
import ./launches { Launched, Launches }
import ./plan { Service }
import ./stopping { grace }
import ./timeline { Prerequisites, Timeline }

with Exec, Scripts = FakeExec.new(),
  Net = FakeStreams.new(),
  Children = FakeChildren.new(),
  Process, ProcessControl = FakeProcess.new(),
  Fs, Disk, FileInfo, FileControl = fake_machine.disk_with_proc()

const usual_timing = Timing { interval: 10ms, timeout: 1h }

fn measure_and_stop(services: Plan, timing: Timing) -> List<Breakdown> {
  with Launched = Launches() {
    measured = measure(services, timing, number: 1) catch e {
      groups.stop()
      fail e
    }

    groups.stop()
    measured.startups
  }
}

fn daemon(name: Str, startup: Duration) -> Service {
  Exec.register(name, Script { steps: [:sleep(startup), :stdout("up"), :sleep(24h)] })
  Service { name, command: [name], ready: :prints("up") }
}

// The screen needs the bus and the maps, and not the radio.
fn scooter() -> Plan {
  Plan {
    services: [
      daemon("bus", 25ms),
      daemon("maps", 65ms),
      daemon("screen", 15ms),
      daemon("radio", 95ms),
    ],
    prerequisites: Prerequisites { needs: [[], [], [0, 1], [0]], screen: 2 },
  }
}

fn launched() -> Text { Exec.calls.map(words => copy words[0]).sorted().join(" ") }

test "a service is launched when its last prerequisite is ready, and all stay up to the end" {
  sim.set_max_delay(0ms)
  services = scooter()
  (startups, _) = tasks.all(
    () => measure_and_stop(services, usual_timing),
    () => {
      _ = tasks.sleep(24ms)
      expect launched() == "bus maps"
      _ = tasks.sleep(40ms)
      expect launched() == "bus maps radio"
      _ = tasks.sleep(2ms)
      expect launched() == "bus maps radio screen"
      _ = tasks.sleep(50ms)
      expect Exec.signals.is_empty()
    },
  )
  expect startups.map(startup => startup.total()) == [25_000, 65_000, 15_000, 95_000]
  expect Exec.signals.count(signal => signal == :term) == 4
}

test "a failed service stops the others, and what needs it is never launched" {
  services = scooter()
  Exec.register("maps", Script { code: 1, steps: [:sleep(80ms)] })
  expect measure_and_stop(services, usual_timing) fails NotReady {
    service: "maps",
    reason: :ended(:exited(1)),
    ..,
  }

  expect launched() == "bus maps radio"
  expect Exec.signals.count(signal => signal == :term) == 2
}

test "the service that timed out is named, even if another fails while it's being stopped" {
  services = scooter()
  Exec.register("maps", Script { steps: [:sleep(24h)], ignores_signals: true })
  Exec.register("bus", Script { steps: [:sleep(700ms), :stdout("up"), :sleep(24h)] })
  Exec.register("radio", Script { code: 7, steps: [:sleep(700ms)] })
  expect measure_and_stop(services, Timing { interval: 100ms, timeout: 1s }) fails NotReady {
    service: "maps",
    reason: :timed_out(_),
    ..,
  }
}

test "a start keeps its warnings, with the failures in the order that they came" {
  services = scooter()
  Exec.register("bus", Script { code: 1, steps: [:stdout("up"), :sleep(40ms)] })
  Exec.register("maps", Script { code: 1, steps: [:stdout("up"), :sleep(20ms)] })
  held_up = each(false, true)
  with Launched = Launches() {
    (measured, _) = tasks.all(
      () => measure(services, usual_timing, number: 1),
      () => {
        _ = tasks.sleep(10ms)
        if held_up { Process.time_asleep += 1s }
      },
    )
    expect measured.warnings == Warnings { failed: ["maps", "bus"], held_up }
  }
}

test "a service that ignores SIGTERM is killed" {
  services = scooter()
  Exec.register("bus", Script { steps: [:stdout("up"), :sleep(24h)], ignores_signals: true })
  began_at = Clock.monotonic()
  _ = measure_and_stop(services, usual_timing)
  expect Exec.signals.has(:kill)
  expect grace <= Clock.monotonic() - began_at < grace + 1s
}

test "whatever else fails, a prerequisite that's never ready holds back the screen" {
  services = scooter()
  Exec.register("maps", Script { steps: [:stdout("loading"), :sleep(24h)] })
  simulate(() => {
    expect measure_and_stop(services, Timing { interval: 100ms, timeout: 1s }) fails NotReady { .. }
  })

  expect not launched().contains("screen")
}

// Startups take a few ticks, so that ties are common.
const tick = 4ms
type Ticks = Int where 0 <= it <= 3
data DrawnService { needs: u8, ticks: Ticks }

test "whatever the prerequisites, each launch is at the last one's ready signal" (
  drawn: [DrawnService; 5],
) {
  sim.set_max_delay(0ms)
  needs = drawn_needs.from_bits(drawn.map(service => service.needs))
  var services = List<Service>(), launch_ticks = List<Int>()
  for number, service in drawn {
    services.push(daemon("s{number}", tick * service.ticks))
    launch_ticks.push(
      needs[number].map(need => launch_ticks[need] + drawn[need].ticks).max() else 0
    )
  }

  listed = Plan { services, prerequisites: Prerequisites { needs, screen: 0 } }
  (startups, _) = tasks.all(
    () => measure_and_stop(listed, usual_timing),
    () => {
      _ = tasks.sleep(tick / 2)
      for now in 0..=drawn.sum(service => service.ticks) {
        for number, due in launch_ticks {
          expect Exec.calls.count(words => words[0] == "s{number}")
            == if due <= now { 1 } else { 0 }
        }

        _ = tasks.sleep(tick)
      }
    },
  )
  expect startups.map(startup => startup.total())
    == drawn.map(service => (tick * service.ticks).micros())
}

test "the first failure ends the whole start, however slowly its services stop" (
  is_stubborn: [Bool; 3],
) {
  sim.set_max_delay(0ms)
  services = scooter()

  // The maps exit or time out within a second. The radio would do so after them.
  scripts: List<(Text, List<exec.ScriptStep>)> = [
    ("maps", [:sleep(each(900ms, 24h))]),
    ("bus", [:sleep(700ms), :stdout("up"), :sleep(24h)]),
    ("radio", [:sleep(each(700ms, 24h))]),
  ]
  for at, (name, steps) in scripts {
    Exec.register(name, Script { code: 1, steps, ignores_signals: is_stubborn[at] })
  }

  began_at = Clock.monotonic()
  timing = Timing { interval: 100ms, timeout: 1s }
  expect measure_and_stop(services, timing) fails NotReady { service: "maps", .. }
  expect Clock.monotonic() - began_at <= timing.timeout + grace
}

const launch_time = 1ms

// A real launch holds up the whole profiler. This clock does that for each fake one, when it's next
// read, and notes when the launch was.
shared type LaunchClock { launched_at: List<MonotonicTime> = [] }

LaunchClock is Clock {
  fn monotonic(edit self) -> MonotonicTime {
    while @launched_at.size < Exec.calls.size {
      @launched_at.push(Clock.monotonic())
      sim.block_core(launch_time)
    }

    Clock.monotonic()
  }

  forward now, monotonic_micros
}

test "however many launches are due, a ready signal is timed within a few of them" (
  drawn: [DrawnService; 20],
) with Clock = LaunchClock {}, Process, ProcessControl = FakeProcess.new() {
  sim.set_max_delay(0ms)
  services = List.filled_by(drawn.size, number => daemon("s{number}", tick * drawn[number].ticks))

  // Each needs one of the first two services or nothing, so they're released in crowds.
  needs: List<List<Size>> = List.filled_by(drawn.size, number => {
    need = drawn[number].needs % 4
    if need < min(number, 2) { [need] } else { [] }
  })

  prerequisites = Prerequisites { needs, screen: 0 }
  began_at = Clock.monotonic()
  startups = measure_and_stop(Plan { services, prerequisites }, usual_timing)
  measured = Timeline(prerequisites, startups.map(startup => startup.total()))
  for number, ready_at in measured.ready_at {
    launch = Exec.calls.find(["s{number}"]) else panic("it was launched")
    announced_at = Clock.launched_at[launch] - began_at + tick * drawn[number].ticks
    expect 0 <= ready_at - announced_at.micros() <= (launch_time * 4).micros()
  }
}

test "a service that may have just missed its group's SIGTERM gets its own before it's killed" {
  sim.set_max_delay(0ms)
  Exec.register("ui", Script { steps: [:stdout("up"), :sleep(24h)], ignores_signals: true })
  services = Plan {
    services: [Service { name: "ui", command: ["ui"], ready: :prints("up") }],
    prerequisites: Prerequisites { needs: [[]], screen: 0 },
  }

  _ = tasks.all(
    () => measure_and_stop(services, usual_timing),
    () => {
      _ = tasks.sleep(1s)
      pid = 4_000_000
      Fs.files["/proc/{pid}/stat"] = fake_machine.stat(pid, parent: 1, group: 7).bytes
      _ = tasks.sleep(3099ms)
      expect Exec.signals == [:term, :term]
    },
  )
  expect Exec.signal.calls.map(call => (call.args.kind, call.args.group))
    == [(:term, true), (:term, false), (:kill, false)]
}
