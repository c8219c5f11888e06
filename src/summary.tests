import ./drawn_recordings { DrawnRecording }
import ./plan { Service }
import ./recording { Recording }
import ./timeline { Prerequisites }

// Each start gives the sleep of the bus, the maps, the screen that needs both, and the radio.
fn summarize_sleeps(starts: [[Micros; 4]]) -> Summary {
  services =
    ["bus", "maps", "screen", "radio"].map(name => Service { name, command: [name], ready: :exit })
  prerequisites = Prerequisites { needs: [[], [], [0, 1], []], screen: 2 }
  summarize(
    Plan { services, prerequisites },
    starts.map(times => times.map(sleep => Breakdown { sleep })),
    :mean,
  )
}

test "each start has its own chain, whatever the means suggest" {
  summary = summarize_sleeps([[100, 20, 5, 1], [10, 20, 5, 1], [10, 23, 5, 1]])
  expect summary.screen_ready_at == Spread { least: 25, typical: 52, most: 105 }
  expect summary.chains == [
    Chain { services: ["maps", "screen"], starts: 2 },
    Chain { services: ["bus", "screen"], starts: 1 },
  ]
  expect summary.services.map(service => copy service.name) == ["radio", "maps", "bus", "screen"]
  expect summary.services[2] == ServiceSummary {
    name: "bus",
    ready_at: Spread { least: 10, typical: 40, most: 100 },
    typical_startup: Breakdown { sleep: 40 },
    starts_on_chain: 1,
    slack: Spread { least: 0, typical: 7, most: 13 },
    direct_saving: Spread { least: 0, typical: 26, most: 80 },
    longest_path: 105,
  }
}

test "the slowest service saves nothing if the screen doesn't need it" {
  radio = summarize_sleeps([[10, 20, 5, 900]]).services[3]
  expect radio.name == "radio" and radio.slack is none and radio.direct_saving.most == 0
}

fn Summary.row(self, name: Str) -> ServiceSummary {
  @services.first_where(each => each.name == name) else panic("each service has a row")
}

fn middle(times: [Micros]) -> Micros {
  [a, b, c] = times else panic("there are three starts")
  max(min(a, b), min(max(a, b), c))
}

test "each median is the middle of what the three starts give alone" (drawn: DrawnRecording) {
  recorded = drawn.recording()
  alone = recorded.starts.map(start => Recording { ..recorded, starts: [start] }.summarize(:mean))
  medians = recorded.summarize(:median)
  expect medians.screen_ready_at.typical == middle(alone.map(each => each.screen_ready_at.typical))
  expect medians.services.map(row => row.ready_at.typical).is_sorted()
  for row in medians.services {
    rows = alone.map(each => each.row(row.name))
    slacks = rows.filter_map(each => each.slack?.typical)
    expect row.typical_startup.total() == middle(rows.map(each => each.typical_startup.total()))
    expect row.ready_at.typical == middle(rows.map(each => each.ready_at.typical))
    expect row.direct_saving.typical == middle(rows.map(each => each.direct_saving.typical))
    expect row.slack?.typical == if slacks.is_empty() { none } else { some(middle(slacks)) }

    // A bar never begins before the start does.
    expect row.typical_startup.total() <= row.ready_at.typical
  }
}

test "medians leave the chains, the range, the least slack and the goal's figures as they are" (
  drawn: DrawnRecording,
) {
  means = drawn.recording().summarize(:mean)
  medians = drawn.recording().summarize(:median)
  expect medians.chains == means.chains and medians.screen_times == means.screen_times
  expect medians.screen_ready_at.least == means.screen_ready_at.least
  expect medians.screen_ready_at.most == means.screen_ready_at.most
  for row in medians.services {
    same = means.row(row.name)
    expect row.starts_on_chain == same.starts_on_chain and row.longest_path == same.longest_path
    expect row.slack?.least == same.slack?.least
  }
}
