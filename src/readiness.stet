// Waits for a launched service to be ready, and samples its main thread meanwhile.
import tasks
import ./breakdown { Breakdown, added_up }
import ./exits { Ending }
import ./failures { NotReady, Reason }
import ./heartbeat { Heartbeat }
import ./launches { Launch }
import ./listener { Listener }
import ./recorder { Recorder, Sample }
import ./threads
import ./turns

pub data Timing { interval: Duration, timeout: Duration }

// `ending` is how the service's own process ended, if it has been reaped already.
pub data Ready { at: MonotonicTime, startup: Breakdown, ending: Ending? }

type StartingService { launch: Launch, listener: Listener, early_end: EarlyEnd? = none }

// What's kept of a process that was reaped before its service counted as ready.
data EarlyEnd { ending: Ending, last_sample: Sample }

// Samples the main thread until the service is ready. The startup is counted from `released_at`,
// when its last prerequisite was.
pub fn profile(launch: Launch, released_at: MonotonicTime, timing: Timing) -> Ready {
  claim if succeeds { last StartingService.becomes_ready returned true }

  // The time is read once the service is known to be ready, and not before.
  claim if succeeds {
    after StartingService.becomes_ready(_, _, _) returned true {
      any Clock.monotonic() returned time { time == result.at }
    }
  }

  claim if succeeds {
    added_up(result.startup) == (result.at - released_at).micros()
  }

  var service = StartingService {
    launch,
    listener: launch.listener() else panic("the output is a pipe"),
  }

  var recording = Recorder(timing.interval.micros())
  deadline = launch.at_on_timeout_clock + timing.timeout
  loop {
    // This is read first, so that a service only times out after a look that began too late.
    time_left = deadline - Heartbeat.read_timeout_clock()
    is_ready = service.becomes_ready(timing.interval, time_left)
    Heartbeat.beat()
    if tasks.is_canceled() { fail service.not_ready(:interrupted) }
    now = Clock.monotonic()
    age = now - launch.at
    sample = service.sample()
    if is_ready {
      startup = recording.finish(age.micros(), sample, (now - released_at).micros())
      return Ready { at: now, startup, ending: service.early_end?.ending }
    }

    if time_left <= 0s { fail service.not_ready(:timed_out(timing.timeout)) }
    recording.add(age.micros(), sample)
  }
}

fn StartingService.sample(self) -> Sample {
  if @early_end is some(end) { return end.last_sample }
  threads.sample(Exec.pid(@launch.child)) catch e { fail @not_ready(:not_sampled(e)) }
}

// Returns true as soon as the service is ready, or false when time is up or a sample is due. Fails
// if the process ended without being ready.
fn StartingService.becomes_ready(edit self, interval: Duration, time_left: Duration) -> Bool {
  claim if succeeds and result {
    Listener.hears_announcement returned true
      or Listener.finds_unread_announcement returned true
      or (@launch.announcement is :exit and exits.reap returned :ended(:exited(0)))
  }

  match @next_event(interval, time_left) {
    :announced => true
    :nothing_yet => false
    :seems_ended => {
      ending = @reap() else return false
      if not @is_ready_after(ending) { fail @not_ready(:ended(ending)) }
      true
    }
  }
}

type Event = announced | seems_ended | nothing_yet

// Waits at most until time is up or a sample is due. With no time left, it still reads all that has
// arrived.
fn StartingService.next_event(edit self, interval: Duration, time_left: Duration) -> Event {
  child = @launch.child
  (has_announced, has_ended, _) = tasks.limit_waits(time_left, () => {
    tasks.race(
      () => @listener.hears_announcement(),
      () => exits.wait_for(child),
      () => wait_for_sample(interval),
    )
  })

  if has_announced or (time_left <= 0s and @listener.finds_unread_announcement()) {
    return :announced
  }

  if has_ended { :seems_ended } else { :nothing_yet }
}

// Launches go first, since a round of samples between each two would make the last ones very late.
fn wait_for_sample(interval: Duration) {
  if tasks.sleep(interval) is :woke { turns.give_way() }
}

// Takes a last sample while that's possible, and reaps the process so that other services see that
// it has gone. Returns none if it turns out to be still running.
fn StartingService.reap(edit self) -> Ending? {
  claim if succeeds and result is some(:exited(0)) { exits.reap returned :ended(:exited(0)) }

  last_sample = @sample()
  ending = match exits.reap(@launch.child) {
    :running => return none
    :ended(how) => how
    :reaped_earlier => panic("nothing else reaps a service that isn't ready")
  }

  @early_end = EarlyEnd { ending, last_sample }
  ending
}

// The service may have announced just before it ended, even if it ended badly.
fn StartingService.is_ready_after(edit self, ending: Ending) -> Bool {
  (@launch.announcement is :exit and ending is :exited(0))
    or @listener.hears_announcement_after_exit()
}

fn StartingService.not_ready(self, take reason: Reason) -> NotReady {
  NotReady { service: @launch.service, reason, last_words: @listener.last_words() }
}
