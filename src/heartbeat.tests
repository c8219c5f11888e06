import sim
import unix { FakeProcess }
import ./warnings { Warned, Warnings }

with Process, ProcessControl = FakeProcess.new(), Heartbeat = Beats(), Warned = Warnings {}

fn is_warned_of(measure: fn()) -> Bool {
  sim.set_max_delay(0ms)
  earlier = Log.line.calls.size
  while_beating(measure)
  warn_if_held_up(1)
  Log.line.calls.size > earlier
}

test "a suspended machine is a hold-up from just over half a second, even at a start's very end" {
  expect not is_warned_of(() => { Process.time_asleep += 500ms })
  expect is_warned_of(() => { Process.time_asleep += 500ms + 1us })
}

test "a long round of the profiler's own work isn't a hold-up" {
  expect not is_warned_of(() => {
    for _ in 0..900 {
      sim.block_core(2ms)
      Heartbeat.beat()
    }
  })
}
