// A startup time, divided into categories.

pub type Micros = Int where it >= 0

// The total isn't stored, so it can't disagree with the categories.
pub data Breakdown {
  computing: Micros = 0,
  queueing: Micros = 0,
  storage: Micros = 0,
  sleep: Micros = 0,
  unexplained: Micros = 0,
}

pub type Category = computing | queueing | storage | sleep | unexplained

pub fn Breakdown.time_in(self, category: Category) -> edit Micros {
  match category {
    :computing => @computing
    :queueing => @queueing
    :storage => @storage
    :sleep => @sleep
    :unexplained => @unexplained
  }
}

// Takes `amount` from the category, or all that it has if that's less or there's no amount.
pub fn Breakdown.cut_by(self, category: Category, amount: Micros?) -> Breakdown {
  claim every other: Category {
    other == category or result.time_in(other) == @time_in(other)
  }

  claim result.time_in(category)
    == if amount is some(most) { max(@time_in(category) - most, 0) } else { 0 }
  claim added_up(result) <= added_up(self)

  var shorter = self
  edit time = shorter.time_in(category)
  time -= min(amount else time, time)
  shorter
}

// What the categories add up to, in exact arithmetic.
pub spec fn added_up(time: Breakdown) -> Int {
  time.computing + time.queueing + time.storage + time.sleep + time.unexplained
}

pub fn Breakdown.total(self) -> Micros {
  claim result == added_up(self)

  @computing + @queueing + @storage + @sleep + @unexplained
}

// Whether `rounded` is less than one unit from `exact` over `divisor`.
pub spec fn is_rounded(rounded: Int, exact: Int, divisor: Int) -> Bool {
  exact - divisor < rounded * divisor < exact + divisor
}

// Divides the total, rounding down. Rounding each category alone would lose up to four units, so
// this rounds the boundaries between them instead.
pub fn Breakdown.divided_by(self, divisor: Int) -> Breakdown {
  require divisor > 0
  claim added_up(result) == added_up(self) / divisor

  // No whole unit of time moves from one category to another.
  claim is_rounded(result.computing, @computing, divisor)
    and is_rounded(result.queueing, @queueing, divisor)
    and is_rounded(result.storage, @storage, divisor)
    and is_rounded(result.sleep, @sleep, divisor)
    and is_rounded(result.unexplained, @unexplained, divisor)

  divide([@computing, @queueing, @storage, @sleep, @unexplained], divisor)
}

fn divide(times: [i128; 5], divisor: Int) -> Breakdown {
  require divisor > 0, every time in times { time >= 0 }
  claim added_up(result) == (times[0] + times[1] + times[2] + times[3] + times[4]) / divisor
  claim is_rounded(result.computing, times[0], divisor)
    and is_rounded(result.queueing, times[1], divisor)
    and is_rounded(result.storage, times[2], divisor)
    and is_rounded(result.sleep, times[3], divisor)
    and is_rounded(result.unexplained, times[4], divisor)

  [computing, queueing, storage, sleep, unexplained] = times
  computing_ends = Int(computing / divisor)
  queueing_ends = Int((computing + queueing) / divisor)
  storage_ends = Int((computing + queueing + storage) / divisor)
  sleep_ends = Int((computing + queueing + storage + sleep) / divisor)
  total = Int((computing + queueing + storage + sleep + unexplained) / divisor)
  Breakdown {
    computing: computing_ends,
    queueing: queueing_ends - computing_ends,
    storage: storage_ends - queueing_ends,
    sleep: sleep_ends - storage_ends,
    unexplained: total - sleep_ends,
  }
}

// The total is the mean total, rounded down, and each category is its own mean, rounded either way.
pub spec fn Breakdown.is_mean_of(self, times: [Breakdown]) -> Bool {
  times.size > 0
    and added_up(self) == times.sum(time => added_up(time)) / times.size
    and is_rounded(@computing, times.sum(time => time.computing), times.size)
    and is_rounded(@queueing, times.sum(time => time.queueing), times.size)
    and is_rounded(@storage, times.sum(time => time.storage), times.size)
    and is_rounded(@sleep, times.sum(time => time.sleep), times.size)
    and is_rounded(@unexplained, times.sum(time => time.unexplained), times.size)
}

pub fn mean(breakdowns: [Breakdown]) -> Breakdown {
  require breakdowns.size > 0
  claim result.is_mean_of(breakdowns)

  // A long recording's sums may not fit in an Int.
  var computing = i128(0), queueing = i128(0), storage = i128(0)
  var sleep = i128(0), unexplained = i128(0)
  for at, each in breakdowns {
    invariant computing + queueing + storage + sleep + unexplained
      == breakdowns[..at].sum(earlier => added_up(earlier))
    invariant computing == breakdowns[..at].sum(time => time.computing)
    invariant queueing == breakdowns[..at].sum(time => time.queueing)
    invariant storage == breakdowns[..at].sum(time => time.storage)
    invariant sleep == breakdowns[..at].sum(time => time.sleep)

    computing += each.computing
    queueing += each.queueing
    storage += each.storage
    sleep += each.sleep
    unexplained += each.unexplained
  }

  divide([computing, queueing, storage, sleep, unexplained], breakdowns.size)
}
