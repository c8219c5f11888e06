// Combines repeated starts. Chains, slack and savings are worked out for each start, and only then
// averaged, since a timeline of mean startups could have a chain that no real start had.
import ./breakdown { Breakdown, Micros }
import ./plan { Plan }
import ./timeline { Timeline }

pub data Summary {
  screen: Text,
  starts: Size,
  screen_ready_at: Spread,
  chains: List<Chain>,             // The commonest is first.
  services: List<ServiceSummary>,  // They're in the order that they become ready.
}

pub data Chain { services: List<Text>, starts: Int }

pub data ServiceSummary {
  name: Text,
  ready_at: Spread,
  mean_startup: Breakdown,
  starts_on_chain: Size,
  slack: Spread?,  // This is none if the screen doesn't need the service.
  direct_saving: Spread,
}

pub data Spread { least: Micros, mean: Micros, most: Micros }

fn Spread.of(times: [Micros]) -> Spread {
  require times.size > 0
  claim if every time in times { time == 0 } { result == Spread { least: 0, mean: 0, most: 0 } }

  Spread {
    least: times.min() else panic("there's a time"),
    mean: times.sum() / times.size,
    most: times.max() else panic("there's a time"),
  }
}

// One start, and what follows from it.
type Analysis {
  startups: List<Breakdown>,
  timeline: Timeline,
  chain: List<Size>,
  slacks: List<Micros?>,
}
  claim @timeline.is_deciding_chain(@chain)

fn analyze(plan: Plan, startups: [Breakdown]) -> Analysis {
  measured = Timeline(plan.prerequisites, startups.map(startup => startup.total()))
  Analysis {
    startups,
    chain: measured.deciding_chain(),
    slacks: measured.slacks(),
    timeline: measured,
  }
}

// Each start has a breakdown for each of the plan's services.
pub fn summarize(plan: Plan, starts: [List<Breakdown>]) -> Summary {
  require starts.size > 0

  analyses = starts.map(startups => analyze(plan, startups))
  services = List.filled_by(plan.services.size, service => {
    summarize_service(plan.services[service].name, service, analyses)
  })

  Summary {
    screen: plan.services[plan.prerequisites.screen].name,
    starts: starts.size,
    screen_ready_at: Spread.of(analyses.map(start => start.timeline.screen_ready_at())),
    chains: count_chains(plan, analyses),
    services: services.sorted_by(service => service.ready_at.mean),
  }
}

fn summarize_service(name: Str, service: Size, analyses: [Analysis]) -> ServiceSummary {
  require analyses.size > 0
  claim if every start in analyses { not start.chain.has(service) } {
    result.direct_saving == Spread { least: 0, mean: 0, most: 0 }
  }

  slacks = analyses.filter_map(start => start.slacks[service])
  ServiceSummary {
    name,
    ready_at: Spread.of(analyses.map(start => start.timeline.ready_at[service])),
    mean_startup: breakdown.mean(analyses.map(start => start.startups[service])),
    starts_on_chain: analyses.count(start => start.chain.has(service)),
    slack: if slacks.is_empty() { none } else { Spread.of(slacks) },
    direct_saving: Spread.of(analyses.map(start => start.timeline.direct_saving(service))),
  }
}

fn count_chains(plan: Plan, analyses: [Analysis]) -> List<Chain> {
  var counts = Map<List<Size>, Int>()
  for start in analyses { counts.increment(start.chain) }
  chains = counts.map((chain, starts) => {
    Chain { services: chain.map(service => copy plan.services[service].name), starts }
  })

  chains.sorted_by(chain => -chain.starts)
}
