// What casts doubt on a start's times. A live run logs each warning as it arises, and keeps it so
// that a replay can log it again.
import ./plan { Name }

// `failed` has the services that failed after they were ready, in the order that they did.
pub data Warnings { failed: List<Name> = [], held_up: Bool = false }

// The warnings of the start that's under way.
pub shared port Warned = Warnings { warn_of_failure, warn_of_hold_up, so_far }

fn Warnings.warn_of_failure(edit self, service: Name) {
  log_failure(service)
  @failed.push(service)
}

fn Warnings.warn_of_hold_up(edit self, start_number: Int) {
  log_hold_up(start_number)
  @held_up = true
}

fn Warnings.so_far(self) -> Warnings { self }

// A live run only warns of a hold-up when the start is over, so that comes last.
pub fn Warnings.log_again(self, start_number: Int) {
  for service in @failed { log_failure(service) }
  if @held_up { log_hold_up(start_number) }
}

fn log_failure(service: Name) {
  Log.line("whylate: warning: {service} failed after it was ready")
}

fn log_hold_up(start_number: Int) {
  Log.line(
    "whylate: warning: the profiler was held up during start {start_number}, so that start's times and chain may be wrong"
  )
}
