// Watches for services that fail after they're ready. That leaves their own startups valid, but may
// change the others', so it gets a warning.
import tasks
import ./exits { Ending }
import ./launches { Launch, Launched }
import ./warnings { Warned }

// How long after the last service is ready a failure still gets a warning.
const last_watch = 100ms

// Keeps reading from a service that's ready, and reaps it if it ends, until the task is canceled.
// `ending` is how it ended, if it has been reaped already.
pub fn watch_during_start(launch: Launch, ending: Ending?) {
  if ending is some(how) { warn_if_failed(launch, how) }
  _ = tasks.all(() => launch.drain(), () => watch(launch))
}

// Gives the services a moment to fail once all are ready, unless they've all ended.
pub fn watch_after_start() {
  running = Launched.all().filter(each => not exits.is_reaped(each.child))
  launches.while_draining(() => tasks.limit_waits(last_watch, () => {
    tasks.each_index(running.size, at => watch(running[at]))
  }))
}

fn watch(launch: Launch) {
  if exits.wait_and_reap(launch.child) is :ended(ending) { warn_if_failed(launch, ending) }
}

fn warn_if_failed(launch: Launch, ending: Ending) {
  if ending is not :exited(0) { Warned.warn_of_failure(launch.service) }
}
