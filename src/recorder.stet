// Turns the samples of one thread into a breakdown of its startup.
//
// The kernel counts computing and queueing time exactly. The rest is time spent blocked, and the
// samples only have to say what for. The counters lag while the thread is runnable, so blocked time
// is settled when the thread is next seen blocked.
import ./breakdown { Breakdown, Micros, added_up }

// `other` is a thread that's stopped, traced or has exited.
pub type Wait = storage | sleep | other

pub data Sample {
  wait: Wait?,  // This is none if the thread is on a processor, or queued for one.
  computing: Micros,
  queueing: Micros,
  turns: Int,  // How many times the thread has been given a processor.
}

// The latest sample in which the thread was blocked.
data Sighting { wait: Wait, turns: Int, at: Micros }

// Times are counted from the thread's launch.
pub unique type Recorder {
  // How long a gap between samples can be, before the excess counts as unwatched.
  max_gap: Micros,
  sampled_at: Micros = 0,
  sighting: Sighting? = none,
  // The blocked time up to that sighting, and the unwatched time since.
  settled: Micros = 0,
  unwatched: Micros = 0,
  storage: Micros = 0,
  sleep: Micros = 0,
}

pub fn Recorder.new(interval: Micros) -> Recorder { Recorder { max_gap: 2 * interval } }

pub fn Recorder.add(edit self, at: Micros, sample: Sample) {
  @advance(at)
  wait = sample.wait else return
  blocked = @unsettled(at, sample)
  earlier_wait = @sighting?.wait else wait
  if earlier_wait == wait and @sighting?.turns == sample.turns {
    // The thread hasn't run, so it's been in this one wait, however late the sample is.
    @credit(wait, blocked)
  } else {
    watched = max(blocked - @unwatched, 0)
    @credit(earlier_wait, watched / 2)
    @credit(wait, watched - watched / 2)
  }

  @sighting = Sighting { wait, turns: sample.turns, at }
  @settled += blocked
  @unwatched = 0
}

// `last` was taken just after the ready signal, so its wait isn't part of the startup. `startup`
// also covers the time before the launch, which is left unexplained.
pub fn Recorder.finish(take self, at: Micros, last: Sample, startup: Micros) -> Breakdown {
  claim added_up(result) == startup

  // An estimate never displaces what the kernel counted.
  claim if last.computing + last.queueing <= startup {
    result.computing == last.computing and result.queueing == last.queueing
  }

  ongoing_wait = if @sighting?.at == @sampled_at { @sighting?.wait } else { none }
  @advance(at)
  if ongoing_wait is some(wait) { @credit(wait, max(@unsettled(at, last) - @unwatched, 0)) }

  // The counters are read a moment after the clock, so they can exceed the startup. The least
  // certain categories give way first.
  var left: Micros = startup
  computing = deduct(edit left, last.computing)
  queueing = deduct(edit left, last.queueing)
  storage = deduct(edit left, @storage)
  sleep = deduct(edit left, @sleep)
  Breakdown { computing, queueing, storage, sleep, unexplained: left }
}

fn Recorder.advance(edit self, at: Micros) {
  require at >= @sampled_at

  @unwatched += max(at - @sampled_at - @max_gap, 0)
  @sampled_at = at
}

fn Recorder.unsettled(self, at: Micros, sample: Sample) -> Micros {
  max(at - sample.computing - sample.queueing - @settled, 0)
}

fn Recorder.credit(edit self, wait: Wait, time: Micros) {
  match wait {
    :storage => @storage += time
    :sleep => @sleep += time
    :other => {}
  }
}

fn deduct(edit left: Micros, wanted: Micros) -> Micros {
  granted = min(wanted, left)
  left -= granted
  granted
}
