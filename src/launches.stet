// Launches a start's commands, and owns their processes until its cleanup is over.
import exec
import net
import tasks
import ./descendants { Pid }
import ./failures { NotReady }
import ./heartbeat { Heartbeat }
import ./listener { Announcement, Listener }
import ./notify { NotifySocket }
import ./plan { Name, Service }
import ./turns

// A command that has been launched. Nothing here changes afterward, so a copy never goes stale.
pub data Launch {
  service: Name,
  child: exec.ChildId,
  group: Pid,  // The process group that it was launched in, which can outlast it.
  announcement: Announcement,
  pipe: net.ConnId?,
  at: MonotonicTime,
  at_on_timeout_clock: Duration,
}

// Only a bug could leave a launch with no pipe. It's kept even so, to be stopped as the others are.
pub fn Launch.listener(self) -> Listener? { Listener(@announcement, try @pipe) }

// Reads all that the command prints or sends, so that it never blocks, until the task is canceled.
pub fn Launch.drain(self) {
  var reader = @listener() else return
  reader.drain()
}

// A launch, with the process and the socket that it refers to. They're held here so that they
// aren't dropped, as they would be by a panic. That would close the socket, kill the process's
// whole group and close the pipe that its daemons print to.
type OwnedLaunch { launch: Launch, child: exec.Child, socket: NotifySocket? }

pub shared port Launched = Launches { keep, all, children, take_for_stopping }

// The first `taken` launches have been handed over to be stopped.
pub type Launches { owned: List<OwnedLaunch> = [], taken: Size = 0 }

pub fn Launches.new() -> Launches { Launches {} }

fn Launches.keep(edit self, take launched: OwnedLaunch) { @owned.push(launched) }
fn Launches.all(self) -> List<Launch> { @owned.map(each => copy each.launch) }
fn Launches.children(self) -> List<exec.ChildId> { @owned.map(each => each.child.id()) }

// Returns each launch once, so that `reset` isn't stopped again with the services.
fn Launches.take_for_stopping(edit self) -> List<Launch> {
  first = replace(edit @taken, @owned.size)
  @owned[first..].map(each => copy each.launch)
}

pub fn launch(service: Service) -> Launch {
  claim before launch_now(launched) { launched == service }

  turns.take_turn(() => launch_now(service)) catch tasks.CancelReason(_) {
    fail NotReady { service: service.name, reason: :interrupted }
  }
}

fn launch_now(service: Service) -> Launch {
  (announcement, socket) = prepare_to_listen(service)
  options = start_options(socket?.address)
  command = exec.any_program(service.command[0], service.command[1..])
  at_on_timeout_clock = Heartbeat.read_timeout_clock()
  at = Clock.monotonic()

  // A cancel during the launch would kill the process with no SIGTERM.
  child = match as_cleanup(() => exec.start(command, options)) {
    :started(started) => started
    :not_runnable => fail NotReady { service: service.name, reason: :not_a_program }
    :failed(cause) => fail NotReady { service: service.name, reason: :not_launched(cause) }
  }

  // This keeps the process in /proc after it exits, until `exits.reap`.
  Exec.defer_reaping(child, true)
  launched = Launch {
    service: service.name,
    child: child.id(),
    group: Exec.pid(child),
    announcement,
    pipe: Exec.stream(child, :output),
    at,
    at_on_timeout_clock,
  }

  Launched.keep(OwnedLaunch { launch: copy launched, child, socket })
  launched
}

fn prepare_to_listen(service: Service) -> (Announcement, NotifySocket?) {
  match service.ready {
    :notify => {
      opened = NotifySocket.open() catch e {
        fail NotReady { service: service.name, reason: :no_socket(e) }
      }

      (:notify(opened.socket.id()), opened)
    }
    :prints(marker) => (:prints(marker), none)
    :exit => (:exit, none)
  }
}

fn start_options(notify_address: Str?) -> exec.Start {
  // If the profiler has a NOTIFY_SOCKET of its own, no service should send to it.
  variable = if notify_address is some(address) {
    exec.any_env("NOTIFY_SOCKET", address)
  } else {
    exec.unset("NOTIFY_SOCKET")
  }

  // With `group: :tree`, a helper would reap the process before its last sample could be taken.
  exec.Start { output: :pipe, error: :same_as_output, group: :new_group, settings: [variable] }
}

// Runs `work`, and meanwhile reads from the commands that were launched before it.
pub fn while_draining<R: Any, E>(work: fn() -> R fails E) -> R {
  tasks.cancel_when(work, () => {
    launched = Launched.all()
    tasks.each_index(launched.size, at => launched[at].drain())
    _ = tasks.sleep(forever)  // There may be none, and returning would cancel the work.
  })
}
