test "the median is the middle time, or the lower of two" {
  expect of_times([7]) == 7
  expect of_times([9, 2]) == 2
  expect of_times([3500, 780, 800]) == 800
  expect of_times([400, 100, 900, 200]) == 200
  expect of_times([5, 1, 5, 5, 1]) == 5
}

test "the median is a real time, and stays if the slowest gets slower" (
  two: [u8; 2],
  others: List<u8>,
  delay: u32,
) {
  var times: List<Micros> = (others + two).map(time => Int(time))
  before = of_times(times)
  expect times.has(before)

  slowest = times.find_max_by(time => time) else panic("there's a time")
  times[slowest] += delay
  expect of_times(times) == before
}
