import ./plan { Plan, Service }
import ./timeline { Prerequisites }

// Each start has the startups of the maps, and of the screen that needs them.
fn report_of(starts: [List<Breakdown>]) -> Text {
  services = ["maps", "screen"].map(name => Service { name, command: [name], ready: :exit })
  prerequisites = Prerequisites { needs: [[], [0]], screen: 1 }
  render(summary.summarize(Plan { services, prerequisites }, starts))
}

test "the printed categories add up to the printed startup" (
  first: [u32; 5],
  others: List<[u32; 5]>,
) {
  starts: List<List<Breakdown>> = ([first] + others).map(times => {
    [computing, queueing, storage, sleep, unexplained] = times
    [Breakdown { computing, queueing, storage, sleep, unexplained }, Breakdown {}]
  })

  text = report_of(starts)
  row = text.lines().first_where(line => line.starts_with("maps ")) else panic("there's no row")
  figures = row.words().filter_map(word => word.replace(".", "").to_int())
  expect figures.size == 6 and figures[0] == figures[1..].sum()
}

test "a single start that takes no time can be shown" {
  expect report_of([[Breakdown {}, Breakdown {}]]).starts_with(
    "screen was ready after 0.0 ms.\n\nDeciding chain in 1 of 1 start: maps -> screen\n"
  )
}
