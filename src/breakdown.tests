test "rounding loses none of the total" {
  parts = Breakdown { computing: 19, queueing: 19, storage: 19, sleep: 19, unexplained: 19 }
  expect parts.divided_by(10)
    == Breakdown { computing: 1, queueing: 2, storage: 2, sleep: 2, unexplained: 2 }
}

test "rounding moves each category by less than one unit" (times: [u32; 5], extra: u8) {
  divisor = Int(extra) + 1
  exact = Breakdown {
    computing: times[0],
    queueing: times[1],
    storage: times[2],
    sleep: times[3],
    unexplained: times[4],
  }

  Breakdown { computing, queueing, storage, sleep, unexplained } = exact.divided_by(divisor)
  for at, rounded in [computing, queueing, storage, sleep, unexplained] {
    expect (rounded * divisor - Int(times[at])).abs() < divisor
  }
}

test "a mean keeps each category apart" {
  first = Breakdown { computing: 10, queueing: 20, storage: 30, sleep: 40, unexplained: 50 }
  expect mean([first, Breakdown { computing: 2 }])
    == Breakdown { computing: 6, queueing: 10, storage: 15, sleep: 20, unexplained: 25 }
}

test "a mean is right even if the sum doesn't fit in an Int" {
  huge = Breakdown { computing: 1 << 61, sleep: 1 << 62 }
  expect mean([huge, huge, huge]) == huge
}
