// Waits for a launched service to be ready, and watches it afterward.
import exec
import tasks
import ./breakdown { Breakdown, added_up }
import ./exits { Ending }
import ./failures { NotReady, Reason }
import ./heartbeat { Heartbeat }
import ./launches { Launch, Launched }
import ./listener { Listener }
import ./plan { Name }
import ./recorder { Recorder, Sample }
import ./threads
import ./turns
import ./warnings { Warned }

// How long after the last ready signal a service's failure still gets a warning.
const watch_after_start = 100ms

pub data Timing { interval: Duration, timeout: Duration }

pub data Ready { at: MonotonicTime, startup: Breakdown }

pub type ServiceProcess { launch: Launch, listener: Listener, early_end: EarlyEnd? = none }

// What's kept of a process that was reaped before its service counted as ready.
data EarlyEnd { ending: Ending, last_sample: Sample }

pub fn ServiceProcess.new(launch: Launch) -> ServiceProcess {
  ServiceProcess { launch, listener: launch.listener() else panic("`launch` checked the pipe") }
}

// Samples the main thread until the ready signal. The startup is counted from `released_at`, when
// the service's last prerequisite was ready.
pub fn ServiceProcess.profile(edit self, released_at: MonotonicTime, timing: Timing) -> Ready {
  claim if succeeds { last ServiceProcess.becomes_ready returned true }

  // The time is read once the signal has been heard, and not before.
  claim if succeeds {
    after ServiceProcess.becomes_ready(_, _, _) returned true {
      any Clock.monotonic() returned time { time == result.at }
    }
  }

  claim if succeeds {
    added_up(result.startup) == (result.at - released_at).micros()
  }

  var recording = Recorder(timing.interval.micros())
  deadline = @launch.at_on_timeout_clock + timing.timeout
  loop {
    // This is read first, so that a service only times out after a look that began too late.
    time_left = deadline - Heartbeat.read_timeout_clock()
    is_ready = @becomes_ready(timing.interval, time_left)
    Heartbeat.beat()
    if tasks.is_canceled() { fail @not_ready(:interrupted) }
    now = Clock.monotonic()
    age = now - @launch.at
    sample = @sample()
    if is_ready {
      startup = recording.finish(age.micros(), sample, (now - released_at).micros())
      return Ready { at: now, startup }
    }

    if time_left <= 0s { fail @not_ready(:timed_out(timing.timeout)) }
    recording.add(age.micros(), sample)
  }
}

fn ServiceProcess.sample(self) -> Sample {
  if @early_end is some(end) { return end.last_sample }
  threads.sample(Exec.pid(@launch.child)) catch e { fail @not_ready(:not_sampled(e)) }
}

// Returns true as soon as the service is ready, or false when time is up or a sample is due. With
// no time left, it still reads all that has arrived. Fails if the process ended without being
// ready.
fn ServiceProcess.becomes_ready(edit self, interval: Duration, time_left: Duration) -> Bool {
  claim if succeeds and result {
    Listener.hears_announcement returned true
      or Listener.finds_unread_announcement returned true
      or (@launch.announcement is :exit and exits.reap returned :ended(:exited(0)))
  }

  child = @launch.child
  (has_announced, has_ended, _) = tasks.limit_waits(time_left, () => {
    tasks.race(
      () => @listener.hears_announcement(),
      () => exits.wait_for(child),
      () => wait_for_sample(interval),
    )
  })

  if has_announced or (time_left <= 0s and @listener.finds_unread_announcement()) { return true }
  if not has_ended { return false }

  ending = @reap_early() else return false
  if @launch.announcement is :exit and ending is :exited(0) { return true }
  if @listener.hears_announcement_after_exit() { return true }
  fail @not_ready(:ended(ending))
}

// Returns none if the process turns out to be still running.
fn ServiceProcess.reap_early(edit self) -> Ending? {
  claim if succeeds and result is some(:exited(0)) { exits.reap returned :ended(:exited(0)) }

  last_sample = @sample()
  ending = match exits.reap(@launch.child) {
    :running => return none
    :ended(how) => how
    :reaped_earlier => panic("nothing else reaps a service that isn't ready")
  }

  @early_end = EarlyEnd { ending, last_sample }
  ending
}

// Launches go first, since a round of samples between each two would make the last ones very late.
fn wait_for_sample(interval: Duration) {
  if tasks.sleep(interval) is :woke { turns.give_way() }
}

// Keeps reading from a service that's ready, and reaps it if it ends, until the task is canceled.
// A crash meanwhile leaves its own startup valid, but may change the others', so it's logged.
pub fn ServiceProcess.keep_listening(edit self) {
  child = @launch.child
  name = copy @launch.service
  if @early_end is some(end) { warn_if_failed(name, end.ending) }
  _ = tasks.all(() => @listener.drain(), () => watch_for_failure(name, child))
}

// Gives the services a moment to fail once all are ready, unless they've all ended.
pub fn watch_for_late_failures() {
  running = Launched.all().filter(each => not exits.is_reaped(each.child))
  launches.while_draining(() => tasks.limit_waits(watch_after_start, () => {
    tasks.each_index(running.size, at => watch_for_failure(running[at].service, running[at].child))
  }))
}

fn watch_for_failure(service: Name, child: exec.ChildId) {
  if exits.wait_and_reap(child) is :ended(ending) { warn_if_failed(service, ending) }
}

fn warn_if_failed(service: Name, ending: Ending) {
  if ending is not :exited(0) { Warned.warn_of_failure(service) }
}

fn ServiceProcess.not_ready(self, take reason: Reason) -> NotReady {
  NotReady { service: @launch.service, reason, last_words: @listener.last_words() }
}
