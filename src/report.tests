import ./plan { Plan, Service }
import ./summary { Average }
import ./timeline { Prerequisites }

// Each start has the startups of the maps, and of the screen that needs them.
fn report_of(starts: [List<Breakdown>], average: Average) -> Text {
  services = ["maps", "screen"].map(name => Service { name, command: [name], ready: :exit })
  prerequisites = Prerequisites { needs: [[], [0]], screen: 1 }
  render(summary.summarize(Plan { services, prerequisites }, starts, average))
}

test "the printed categories add up to the printed startup" (
  first: [u32; 5],
  others: List<[u32; 5]>,
) {
  starts: List<List<Breakdown>> = ([first] + others).map(times => {
    [computing, queueing, storage, sleep, unexplained] = times
    [Breakdown { computing, queueing, storage, sleep, unexplained }, Breakdown {}]
  })

  text = report_of(starts, each(Average.all))
  row = text.lines().first_where(line => line.starts_with("maps ")) else panic("there's no row")
  figures = row.words().filter_map(word => word.replace(".", "").to_int())
  expect figures.size == 6 and figures[0] == figures[1..].sum()
}

test "a single start that takes no time can be shown" {
  expect report_of([[Breakdown {}, Breakdown {}]], each(Average.all)).starts_with(
    "screen was ready after 0.0 ms.\n\nDeciding chain in 1 of 1 start: maps -> screen\n"
  )
}

test "each figure is printed under its own heading" {
  services = ["bus", "maps", "screen"].map(name => Service { name, command: [name], ready: :exit })
  plan = Plan { services, prerequisites: Prerequisites { needs: [[], [], [0, 1]], screen: 2 } }
  screen = Breakdown { computing: 100, queueing: 200, storage: 300, sleep: 400, unexplained: 500 }
  starts: List<List<Breakdown>> = [(100, 20), (10, 20), (10, 23)].map(((bus, maps)) => {
    [Breakdown { sleep: bus * 1000 }, Breakdown { storage: maps * 1000 }, screen]
  })

  expect render(summary.summarize(plan, starts, :mean)) == """
    screen was ready after 49.1 ms (the mean of 3 starts, from 21.5 to 101.5).

    Deciding chain in 2 of 3 starts: maps -> screen
    Deciding chain in 1 of 3 starts: bus -> screen

    Where the time went (mean, in ms)
    service  startup  computing  queueing  storage  sleep  unexplained
    maps        21.0        0.0       0.0     21.0    0.0          0.0
    bus         40.0        0.0       0.0      0.0   40.0          0.0
    screen       1.5        0.1       0.2      0.3    0.4          0.5

    Where to save (in ms; a saving is what the screen gains if that service alone takes no time)
    service  on the chain  least slack  mean slack  mean saving
    maps           2 of 3          0.0        26.6          7.6
    bus            1 of 3          0.0         7.6         26.6
    screen         3 of 3          0.0         0.0          1.5

    Timeline (mean, in ms; # was on a reported chain)
    service  ready at
    maps         21.0  |##################                      |
    bus          40.0  |#################################       |
    screen       49.1  |                                      ##|

    """
}

test "a prediction is only later if it's printed later" {
  expect prediction(predicted: 199, measured: 100)
    == "Prediction: 0.0 ms sooner than the measured 0.1 ms.\n"
  expect prediction(predicted: 200, measured: 199)
    == "Prediction: 0.1 ms later than the measured 0.1 ms.\n"
}
