// Makes launches take turns. Each one holds the profiler up for a millisecond or so, and a ready
// signal is timed when it's heard. Launches in an unbroken run would give every signal that came
// during it the same time.
import semaphore
import tasks

pub shared port Turns = semaphore.Semaphore

// Runs `launch` after those that were asked for earlier, and lets the other tasks run before the
// next. Fails without running it if the task is canceled.
pub fn take_turn<R: Any, E>(launch: fn() -> R fails E) -> R {
  semaphore.with_permit(Turns, () => {
    launched = launch()
    _ = tasks.sleep(0s)
    launched
  })
}

// Waits until the launches that have been asked for so far are over, or the wait is cut short.
pub fn give_way() {
  semaphore.with_permit(Turns, () => {}) catch tasks.CancelReason(_) {}
}
