test "the median is the middle time, or the lower of two" {
  expect of_times([7]) == 7
  expect of_times([9, 2]) == 2
  expect of_times([3500, 780, 800]) == 800
  expect of_times([400, 100, 900, 200]) == 200
  expect of_times([5, 1, 5, 5, 1]) == 5
}

test "the median is a real time, and stays if the slowest gets slower" (
  two: [u8; 2],
  others: List<u8>,
  delay: u32,
) {
  var times: List<Micros> = (others + two).map(time => Int(time))
  before = of_times(times)
  expect times.has(before)

  slowest = times.find_max_by(time => time) else panic("there's a time")
  times[slowest] += delay
  expect of_times(times) == before
}

test "categories whose medians add up keep them, even if no start had them together" {
  expect of_startups([
    Breakdown { computing: 20 },
    Breakdown { computing: 10, sleep: 30 },
    Breakdown { computing: 50, sleep: 20 },
  ]) == Breakdown { computing: 20, sleep: 20 }
}

test "categories whose medians fall short rise toward the first start with the median startup" {
  expect of_startups([
    Breakdown { storage: 100 },
    Breakdown { computing: 100 },
    Breakdown { sleep: 100 },
  ]) == Breakdown { storage: 100 }
}

test "categories whose medians come to too much give up just the excess, computing last" {
  expect of_startups([
    Breakdown { computing: 60, sleep: 60 },
    Breakdown { computing: 50, storage: 10, sleep: 55 },
    Breakdown { computing: 100 },
    Breakdown { sleep: 100 },
    Breakdown { computing: 70, sleep: 70 },
  ]) == Breakdown { computing: 60, sleep: 55 }
}

// The model finds a median by counting, and not by sorting.
fn counted_median(times: [Int]) -> Int {
  times.filter(time => times.count(other => other <= time) * 2 >= times.size).min()
    else panic("there's a time")
}

test "a startup is its median, and its categories leave theirs by no more than it takes" (
  first: [u8; 5],
  others: List<[u8; 5]>,
) {
  startups = ([first] + others).map(times => {
    [computing, queueing, storage, sleep, unexplained] = times
    Breakdown { computing, queueing, storage, sleep, unexplained }
  })

  typical = of_startups(startups)
  expect typical.total() == counted_median(startups.map(startup => startup.total()))

  real = startups.first_where(startup => startup.total() == typical.total()) else panic("it's real")
  var medians_total = 0, moved = 0
  for category in Category.all {
    own = counted_median(startups.map(startup => startup.time_in(category)))
    limit = real.time_in(category)
    expect min(own, limit) <= typical.time_in(category) <= max(own, limit)
    medians_total += own
    moved += (typical.time_in(category) - own).abs()
  }

  expect moved == (typical.total() - medians_total).abs()
}
