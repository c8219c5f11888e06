// The typical time over several starts, which one odd start can't drag away.
import ./breakdown { Breakdown, Category, Micros, added_up }

// The middle time, or the lower of the two middle ones.
pub spec fn is_median(median: Int, times: [Int]) -> Bool {
  times.count(time => time < median) * 2 < times.size
    and times.count(time => time <= median) * 2 >= times.size
}

pub fn of_times(times: [Micros]) -> Micros {
  require times.size > 0
  claim is_median(result, times) and times.has(result)

  times.sorted()[(times.size - 1) / 2]
}

pub proof fn the_slowest_can_get_slower(times: [Micros], slowest: Size, slower: Micros) {
  require times.size >= 2, slowest < times.size, slower >= times[slowest]
  require every time in times { time <= times[slowest] }
  claim of_times(times.with_item_at(slowest, slower)) == of_times(times)

  // The summary's claims use `is_median`, so this carries the rule over to its figures.
  claim every median: Int {
    is_median(median, times.with_item_at(slowest, slower)) == (median == of_times(times))
      and is_median(median, times) == (median == of_times(times))
  }
}

spec fn are_category_medians(medians: Breakdown, startups: [Breakdown]) -> Bool {
  is_median(medians.computing, startups.map(startup => startup.computing))
    and is_median(medians.queueing, startups.map(startup => startup.queueing))
    and is_median(medians.storage, startups.map(startup => startup.storage))
    and is_median(medians.sleep, startups.map(startup => startup.sleep))
    and is_median(medians.unexplained, startups.map(startup => startup.unexplained))
}

fn of_each_category(startups: [Breakdown]) -> Breakdown {
  require startups.size > 0
  claim are_category_medians(result, startups)

  Breakdown {
    computing: of_times(startups.map(startup => startup.computing)),
    queueing: of_times(startups.map(startup => startup.queueing)),
    storage: of_times(startups.map(startup => startup.storage)),
    sleep: of_times(startups.map(startup => startup.sleep)),
    unexplained: of_times(startups.map(startup => startup.unexplained)),
  }
}

// The total is the median total, and the categories are their own medians, fitted to a start that
// had that total.
pub spec fn is_median_startup(typical: Breakdown, startups: [Breakdown]) -> Bool {
  is_median(added_up(typical), startups.map(startup => added_up(startup)))
    and any medians: Breakdown {
      are_category_medians(medians, startups)
        and any real in startups { is_fitted(typical, medians, real) }
    }
}

pub fn of_startups(startups: [Breakdown]) -> Breakdown {
  require startups.size > 0
  claim is_median_startup(result, startups)

  total = of_times(startups.map(startup => startup.total()))
  real = startups.first_where(startup => startup.total() == total) else panic("a start had it")
  fit(of_each_category(startups), real)
}

// The categories' medians needn't add up to the median startup, and a row has to. So they move by
// just the difference, and each no further than its time in `real`.
spec fn is_fitted(fitted: Breakdown, medians: Breakdown, real: Breakdown) -> Bool {
  added_up(fitted) == added_up(real) and every category: Category {
    moved = fitted.time_in(category) - medians.time_in(category)
    is_within(moved, real.time_in(category) - medians.time_in(category))
      and is_within(moved, added_up(real) - added_up(medians))
  }
}

spec fn is_within(step: Int, whole: Int) -> Bool { 0 <= step <= whole or whole <= step <= 0 }

fn fit(medians: Breakdown, real: Breakdown) -> Breakdown {
  claim is_fitted(result, medians, real)
  claim if added_up(medians) == added_up(real) { result == medians }

  // The kernel counts computing and queueing exactly, so they're the last to move.
  var fitted = medians
  for category in reverse Category.all {
    difference = real.total() - fitted.total()
    edit time = fitted.time_in(category)
    room = real.time_in(category) - time
    time += difference.clamp(min(room, 0), max(room, 0))
  }

  fitted
}
