import ./plan { Service }
import ./timeline { Prerequisites }

// Each start gives the sleep of the bus, the maps, the screen that needs both, and the radio.
fn summarize_sleeps(starts: [[Micros; 4]]) -> Summary {
  services =
    ["bus", "maps", "screen", "radio"].map(name => Service { name, command: [name], ready: :exit })
  prerequisites = Prerequisites { needs: [[], [], [0, 1], []], screen: 2 }
  summarize(
    Plan { services, prerequisites },
    starts.map(times => times.map(sleep => Breakdown { sleep })),
    :mean,
  )
}

test "each start has its own chain, whatever the means suggest" {
  summary = summarize_sleeps([[100, 20, 5, 1], [10, 20, 5, 1], [10, 23, 5, 1]])
  expect summary.screen_ready_at == Spread { least: 25, typical: 52, most: 105 }
  expect summary.chains == [
    Chain { services: ["maps", "screen"], starts: 2 },
    Chain { services: ["bus", "screen"], starts: 1 },
  ]
  expect summary.services.map(service => copy service.name) == ["radio", "maps", "bus", "screen"]
  expect summary.services[2] == ServiceSummary {
    name: "bus",
    ready_at: Spread { least: 10, typical: 40, most: 100 },
    typical_startup: Breakdown { sleep: 40 },
    starts_on_chain: 1,
    slack: Spread { least: 0, typical: 7, most: 13 },
    direct_saving: Spread { least: 0, typical: 26, most: 80 },
    longest_path: 105,
  }
}

test "the slowest service saves nothing if the screen doesn't need it" {
  radio = summarize_sleeps([[10, 20, 5, 900]]).services[3]
  expect radio.name == "radio" and radio.slack is none and radio.direct_saving.most == 0
}
