// One start of all the services. Each has a task, which launches it and profiles it.
import exec
import semaphore
import tasks
import ./breakdown { Breakdown }
import ./failures { NotReady }
import ./groups
import ./heartbeat { Beats, Heartbeat }
import ./late_failures
import ./launches
import ./plan { CommandLine, Plan, Service }
import ./readiness { Timing }
import ./turns { Turns }
import ./warnings { Warned, Warnings }

const progress_made = tasks.Notify.new()

// `startups` has a breakdown for each of the plan's services.
pub data Measurement { startups: List<Breakdown>, warnings: Warnings }

shared port Progress = ReadyTimes { mark_ready, released_at, is_complete }

type ReadyTimes { began_at: MonotonicTime, count: Size, ready_at: Map<Size, MonotonicTime> = Map() }

fn ReadyTimes.mark_ready(edit self, service: Size, at: MonotonicTime) {
  claim @ready_at.get(service) == at
  claim every other: Size {
    other == service or @ready_at.get(other) == (old @ready_at).get(other)
  }

  @ready_at[service] = at
  progress_made.wake_all()
}

// When the last of these prerequisites was ready, or none if one of them isn't yet.
fn ReadyTimes.released_at(self, needs: [Size]) -> MonotonicTime? {
  claim (result is not none) == every need in needs { @ready_at.has(need) }
  claim if result is some(time) {
    (every need in needs { @ready_at.get(need) is some(at) and at <= time })
      and (time == @began_at or any need in needs { @ready_at.get(need) == time })
  }

  var latest = @began_at
  for need in needs { latest = max(latest, try @ready_at.get(need)) }
  latest
}

fn ReadyTimes.is_complete(self) -> Bool { @ready_at.size == @count }

// Returns each service's startup once all are ready, or fails as soon as one doesn't become ready.
// Either way, it leaves them running.
pub fn measure(plan: Plan, timing: Timing, number: Int) -> Measurement {
  claim never uses launches.launch except [run_reset, run_service]
  claim never uses exec.start except [launches.launch]
  claim never uses Progress.mark_ready except [run_service]
  claim if succeeds {
    result.startups.size == plan.services.size and run_service never failed
  }

  // No service is given another's times.
  claim if succeeds {
    every service, startup in result.startups {
      any run_service(_, ran, _) returned times { ran == service and times == startup }
    }
  }

  with Turns = semaphore.Semaphore.new(1), Heartbeat = Beats(), Warned = Warnings {} {
    if plan.reset is some(command) { heartbeat.while_beating(() => run_reset(command, timing)) }

    // `reset` may have left a daemon that prints.
    startups = launches.while_draining(() => heartbeat.while_beating(() => {
      with Progress = ReadyTimes { began_at: Clock.monotonic(), count: plan.services.size } {
        tasks.map_index(plan.services.size, service => run_service(plan, service, timing))
      }
    })) catch e {
      heartbeat.warn_if_held_up(number)
      fail e
    }

    late_failures.watch_after_start()
    heartbeat.warn_if_held_up(number)
    Measurement { startups, warnings: Warned.so_far() }
  }
}

fn run_reset(command: CommandLine, timing: Timing) {
  began_at = Clock.monotonic()
  launch = launches.launch(Service { name: "reset", command, ready: :exit })
  _ = readiness.profile(launch, began_at, timing)
  groups.stop()
}

fn run_service(plan: Plan, service: Size, timing: Timing) -> Breakdown {
  // It's launched only once all of its prerequisites are ready, and is timed from then.
  claim before launches.launch(launched) {
    launched == plan.services[service]
      and Progress.released_at(plan.prerequisites.needs[service]) returned some(_)
  }

  claim before readiness.profile(_, since, _) {
    any Progress.released_at(asked) returned time {
      asked == plan.prerequisites.needs[service] and time == since
    }
  }

  // It releases others, and counts as measured, only once it's ready itself.
  claim before Progress.mark_ready(marked, at) {
    marked == service and any readiness.profile(_, _, _) returned seen { seen.at == at }
  }

  claim if succeeds {
    any readiness.profile(_, _, _) returned seen { seen.startup == result }
  }

  needs = plan.prerequisites.needs[service]
  :ok(released_at) = progress_made.wait_for_item(() => Progress.released_at(needs))
    else fail NotReady { service: plan.services[service].name, reason: :interrupted }

  launch = launches.launch(plan.services[service])
  ready = readiness.profile(launch, released_at, timing)
  Progress.mark_ready(service, ready.at)
  tasks.cancel_when(
    () => late_failures.watch_during_start(launch, ready.ending),
    () => { _ = progress_made.wait_until(() => Progress.is_complete()) },
  )
  Heartbeat.beat()
  ready.startup
}
