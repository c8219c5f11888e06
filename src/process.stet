// Launches a service's process, and listens to it.
import exec
import net
import tasks
import ./breakdown { Breakdown, added_up }
import ./descendants { Pid }
import ./exits { Ending }
import ./failures { NotReady, Reason }
import ./heartbeat { Heartbeat }
import ./notify { NotifySocket }
import ./output { Output }
import ./plan { Name, Service }
import ./recorder { Recorder, Sample }
import ./threads
import ./turns
import ./warnings { Warned }

// How long to go on reading after an exit, for a ready signal that was sent just before it.
const read_after_exit = 100ms

// How long after the last ready signal a service's failure still gets a warning.
const watch_after_start = 100ms

pub data Timing { interval: Duration, timeout: Duration }

pub data Ready { at: MonotonicTime, startup: Breakdown }

// What the profiler listens to for a service's ready signal.
type Signal = notify(socket: net.SocketId, address: Text) | exit | prints(Text)

pub type ServiceProcess {
  name: Name,
  signal: Signal,
  child: exec.ChildId,
  output: Output,
  launched_at: MonotonicTime,
  timeout_clock_at_launch: Duration,
  early_end: EarlyEnd? = none,
}

// What's kept of a process that was reaped before its service counted as ready.
data EarlyEnd { ending: Ending, last_sample: Sample }

// The process group that a command was launched in. Its id outlasts its leader's pid.
pub data Group { id: Pid, leader: exec.ChildId }

// Owns a start's processes and their sockets until its cleanup is over. Dropping a Child, as a
// panic would, kills its whole group and closes the pipe that its daemons print to.
pub shared port Launched = Launches {
  keep_socket,
  keep_child,
  add,
  children,
  processes,
  take_groups,
}

pub type Launches {
  kept_sockets: List<NotifySocket> = [],
  kept_children: List<exec.Child> = [],
  added: List<ServiceProcess> = [],
  groups: List<Group> = [],
}

pub fn Launches.new() -> Launches { Launches {} }

fn Launches.keep_socket(edit self, take opened: NotifySocket) -> Signal {
  signal: Signal = :notify(opened.socket.id(), opened.address)
  @kept_sockets.push(opened)
  signal
}

fn Launches.keep_child(edit self, take child: exec.Child) -> exec.ChildId {
  id = child.id()
  @groups.push(Group { id: Exec.pid(id), leader: id })
  @kept_children.push(child)
  id
}

fn Launches.add(edit self, take running: ServiceProcess) { @added.push(running) }
fn Launches.children(self) -> List<exec.ChildId> { @kept_children.map(child => child.id()) }
fn Launches.processes(self) -> List<ServiceProcess> { @added }

// Returns each group once, so that `reset`'s isn't stopped again.
fn Launches.take_groups(edit self) -> List<Group> { replace(edit @groups, []) }

pub fn launch(service: Service) -> ServiceProcess {
  claim before launch_now(launched) { launched == service }

  turns.take_turn(() => launch_now(service)) catch tasks.CancelReason(_) {
    fail NotReady { service: service.name, reason: :interrupted }
  }
}

fn launch_now(service: Service) -> ServiceProcess {
  signal: Signal = match service.ready {
    :notify => Launched.keep_socket(NotifySocket.open() catch e {
      fail NotReady { service: service.name, reason: :no_socket(e) }
    })
    :exit => :exit
    :prints(marker) => :prints(marker)
  }

  // If the profiler has a NOTIFY_SOCKET of its own, no service should send to it.
  variable = if signal is :notify(_, address) {
    exec.any_env("NOTIFY_SOCKET", address)
  } else {
    exec.unset("NOTIFY_SOCKET")
  }

  // With `group: :tree`, a helper would reap the process before its last sample could be taken.
  options = exec.Start {
    output: :pipe,
    error: :same_as_output,
    group: :new_group,
    settings: [variable],
  }

  command = exec.any_program(service.command[0], service.command[1..])
  timeout_clock_at_launch = Heartbeat.read_timeout_clock()
  launched_at = Clock.monotonic()

  // A cancel during the launch would kill the process with no SIGTERM.
  child = match as_cleanup(() => exec.start(command, options)) {
    :started(started) => Launched.keep_child(started)
    :not_runnable => fail NotReady { service: service.name, reason: :not_a_program }
    :failed(cause) => fail NotReady { service: service.name, reason: :not_launched(cause) }
  }

  // This keeps the process in /proc after it exits, until `exits.reap`.
  Exec.defer_reaping(child, true)
  pipe = Exec.stream(child, :output) else panic("the output is a pipe")
  running = ServiceProcess {
    name: service.name,
    signal,
    child,
    output: Output(pipe),
    launched_at,
    timeout_clock_at_launch,
  }

  Launched.add(copy running)
  running
}

// Samples the main thread until the ready signal. The startup is counted from `released_at`, when
// the service's last prerequisite was ready.
pub fn ServiceProcess.profile(edit self, released_at: MonotonicTime, timing: Timing) -> Ready {
  claim if succeeds { last ServiceProcess.becomes_ready returned true }

  // The time is read once the signal has been heard, and not before.
  claim if succeeds {
    after ServiceProcess.becomes_ready(_, _, _) returned true {
      any Clock.monotonic() returned time { time == result.at }
    }
  }

  claim if succeeds {
    added_up(result.startup) == (result.at - released_at).micros()
  }

  var recording = Recorder(timing.interval.micros())
  deadline = @timeout_clock_at_launch + timing.timeout
  loop {
    // This is read first, so that a service only times out after a look that began too late.
    time_left = deadline - Heartbeat.read_timeout_clock()
    is_ready = @becomes_ready(timing.interval, time_left)
    Heartbeat.beat()
    if tasks.is_canceled() { fail @not_ready(:interrupted) }
    now = Clock.monotonic()
    age = now - @launched_at
    sample = @sample()
    if is_ready {
      startup = recording.finish(age.micros(), sample, (now - released_at).micros())
      return Ready { at: now, startup }
    }

    if time_left <= 0s { fail @not_ready(:timed_out(timing.timeout)) }
    recording.add(age.micros(), sample)
  }
}

fn ServiceProcess.sample(self) -> Sample {
  if @early_end is some(end) { return end.last_sample }
  threads.sample(Exec.pid(@child)) catch e { fail @not_ready(:not_sampled(e)) }
}

// Returns true as soon as the service is ready, or false when time is up or a sample is due. With
// no time left, it still reads all that has arrived. Fails if the process ended without being
// ready.
fn ServiceProcess.becomes_ready(edit self, interval: Duration, time_left: Duration) -> Bool {
  claim if succeeds and result {
    ServiceProcess.hears_announcement returned true
      or ServiceProcess.finds_unread_announcement returned true
      or (@signal is :exit and exits.reap returned :ended(:exited(0)))
  }

  child = @child
  (has_announced, has_ended, _) = tasks.limit_waits(time_left, () => {
    tasks.race(
      () => @hears_announcement(),
      () => exits.wait_for(child),
      () => wait_for_sample(interval),
    )
  })

  if has_announced or (time_left <= 0s and @finds_unread_announcement()) { return true }
  if not has_ended { return false }

  ending = @reap_early() else return false
  if @signal is :exit and ending is :exited(0) { return true }
  if tasks.limit_waits(read_after_exit, () => @hears_announcement()) { return true }
  if @finds_unread_announcement() { return true }
  fail @not_ready(:ended(ending))
}

// Returns none if the process turns out to be still running.
fn ServiceProcess.reap_early(edit self) -> Ending? {
  claim if succeeds and result is some(:exited(0)) { exits.reap returned :ended(:exited(0)) }

  last_sample = @sample()
  ending = match exits.reap(@child) {
    :running => return none
    :ended(how) => how
    :reaped_earlier => panic("nothing else reaps a service that isn't ready")
  }

  @early_end = EarlyEnd { ending, last_sample }
  ending
}

// Launches go first, since a round of samples between each two would make the last ones very late.
fn wait_for_sample(interval: Duration) {
  if tasks.sleep(interval) is :woke { turns.give_way() }
}

// Waits for the service to announce that it's ready. Returns false if the wait is cut short.
fn ServiceProcess.hears_announcement(edit self) -> Bool {
  match @signal {
    :notify(socket, _) =>
      tasks.race(() => @output.read_until(none), () => notify.receive_ready(socket)).1
    :exit => @output.read_until(none)
    :prints(marker) => @output.read_until(marker)
  }
}

// Reads what has already arrived, without waiting. A wait whose time ran out may have left some.
fn ServiceProcess.finds_unread_announcement(edit self) -> Bool {
  match @signal {
    :notify(socket, _) => notify.finds_unread_ready(socket)
    :exit => false
    :prints(marker) => @output.finds_unread(marker)
  }
}

// Reads all that the service prints or sends, so that it never blocks, until the task is canceled.
fn ServiceProcess.drain(edit self) {
  while @hears_announcement() and tasks.yield_now() {}
}

// Keeps reading from a service that's ready, and reaps it if it ends, until the task is canceled.
// A crash meanwhile leaves its own startup valid, but may change the others', so it's logged.
pub fn ServiceProcess.keep_listening(edit self) {
  child = @child
  name = copy @name
  if @early_end is some(end) { warn_if_failed(name, end.ending) }
  _ = tasks.all(() => @drain(), () => watch_for_failure(name, child))
}

// Gives the services a moment to fail once all are ready, unless they've all ended.
pub fn watch_for_late_failures() {
  running = Launched.processes().filter(each => not exits.is_reaped(each.child))
  while_draining(() => tasks.limit_waits(watch_after_start, () => {
    tasks.each_index(running.size, at => watch_for_failure(running[at].name, running[at].child))
  }))
}

fn watch_for_failure(service: Name, child: exec.ChildId) {
  if exits.wait_and_reap(child) is :ended(ending) { warn_if_failed(service, ending) }
}

fn warn_if_failed(service: Name, ending: Ending) {
  if ending is not :exited(0) { Warned.warn_of_failure(service) }
}

// Runs `work`, and meanwhile reads from the processes that were launched before it.
pub fn while_draining<R: Any, E>(work: fn() -> R fails E) -> R {
  tasks.cancel_when(work, () => {
    var launched = Launched.processes()
    tasks.each(edit launched, (_, edit running) => running.drain())
    _ = tasks.sleep(forever)  // There may be none, and returning would cancel the work.
  })
}

fn ServiceProcess.not_ready(self, take reason: Reason) -> NotReady {
  NotReady { service: @name, reason, last_words: @output.last_words() }
}
