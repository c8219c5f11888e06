const interval = 10

type Activity = compute | queue | read_disk | sleep | stopped

// What the kernel says of a thread that has done these things, each for one unit of time. If it
// lags, its counters leave out a turn or a wait in the queue that's still going on.
fn kernel_view(history: [Activity], lags: Bool) -> Sample {
  now = history[history.size - 1]
  changed_at = (history.find_last_where(each => each != now) else -1) + 1
  counted = if lags { history[..changed_at] } else { history }
  Sample {
    wait: match now {
      :compute | :queue => none
      :read_disk => :storage
      :sleep => :sleep
      :stopped => :other
    },
    computing: counted.count(each => each == :compute),
    queueing: counted.count(each => each == :queue),
    turns: changed_at,
  }
}

// Samples a thread that goes through these phases. The profiler stalls between the two times.
fn record(phases: [(Activity, Int)], stall: (Int, Int) = (0, 0)) -> Breakdown {
  history = phases.flat_map(((activity, time)) => List.filled(time, activity))
  var recorder = Recorder.new(interval)
  for at in interval..history.size by interval {
    if not (stall.0 < at < stall.1) { recorder.add(at, kernel_view(history[..at], lags: true)) }
  }

  recorder.finish(history.size, kernel_view(history, lags: false), history.size)
}

test "each kind of time goes to its own category" {
  expect record([(:read_disk, 300), (:queue, 200), (:compute, 100), (:sleep, 400)])
    == Breakdown { computing: 100, queueing: 200, storage: 305, sleep: 395 }
}

test "a stopped thread's time is unexplained" {
  expect record([(:compute, 20), (:stopped, 100)]) == Breakdown { computing: 20, unexplained: 100 }
}

test "a wait that no sample saw is unexplained" {
  expect record([(:compute, 2), (:sleep, 7)]) == Breakdown { computing: 2, unexplained: 7 }
}

test "waits aren't guessed while the profiler is stalled" {
  expect record([(:sleep, 100), (:read_disk, 300), (:sleep, 100)], stall: (90, 410))
    == Breakdown { sleep: 200, unexplained: 300 }
}

test "one unbroken wait is known even across a stall" {
  expect record([(:sleep, 500)], stall: (90, 410)) == Breakdown { sleep: 500 }
}

test "the delay before the launch is unexplained" {
  last = Sample { wait: none, computing: 70, queueing: 10, turns: 1 }
  expect Recorder.new(interval).finish(80, last, 100)
    == Breakdown { computing: 70, queueing: 10, unexplained: 20 }
}

test "counters that ran on past the ready signal are cut to fit" {
  last = Sample { wait: none, computing: 95, queueing: 10, turns: 1 }
  expect Recorder.new(interval).finish(100, last, 100) == Breakdown { computing: 95, queueing: 5 }
}

test "waits are right to within an interval for each phase" (drawn: List<(Activity, u8)>) {
  phases = drawn.map(((activity, time)) => (activity, Int(time))) + [(Activity.compute, 1)]
  found = record(phases)
  expect found.computing == time_spent(phases, :compute)
  expect found.queueing == time_spent(phases, :queue)
  expect (found.storage - time_spent(phases, :read_disk)).abs() <= interval * drawn.size
  expect (found.sleep - time_spent(phases, :sleep)).abs() <= interval * drawn.size
}

fn time_spent(phases: [(Activity, Int)], wanted: Activity) -> Int {
  phases.sum(((activity, time)) => if activity == wanted { time } else { 0 })
}
