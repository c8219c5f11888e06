// Combines repeated starts. Chains, slack and savings are worked out for each start, and only then
// averaged, since a timeline of mean startups could have a chain that no real start had.
import ./breakdown { Breakdown, Micros, added_up }
import ./median { is_median, is_median_startup }
import ./plan { Plan, Service, are_names_of }
import ./timeline { Prerequisites, Timeline }

part summary_lemmas

// How the typical figures are taken from those of the starts.
pub type Average = mean | median

pub data Summary {
  average: Average,
  screen: Text,
  screen_ready_at: Spread,
  screen_times: List<Micros>,      // When it was ready in each start.
  chains: List<Chain>,             // The commonest is first.
  services: List<ServiceSummary>,  // They're in order of their typical ready times.
}

pub fn Summary.start_count(self) -> Size { @screen_times.size }

pub data Chain { services: List<Text>, starts: Int }

pub data ServiceSummary {
  name: Text,
  ready_at: Spread,
  typical_startup: Breakdown,
  starts_on_chain: Size,
  slack: Spread?,  // This is none if the screen doesn't need the service.
  direct_saving: Spread,
  longest_path: Micros?,  // Through it to the screen, in any start.
}

pub data Spread { least: Micros, typical: Micros, most: Micros }

spec fn Spread.is_of(self, times: [Micros], average: Average) -> Bool {
  times.has(@least)
    and times.has(@most)
    and (every time in times { @least <= time <= @most })
    and match average {
      :mean => @typical == times.sum() / times.size
      :median => is_median(@typical, times) and times.has(@typical)
    }
}

fn Spread.of(times: [Micros], average: Average) -> Spread {
  require times.size > 0
  claim result.is_of(times, average)
  claim if every time in times { time == 0 } { result == Spread { least: 0, typical: 0, most: 0 } }

  Spread {
    least: times.min() else panic("there's a time"),
    typical: match average {
      :mean => Int(times.sum(time => i128(time)) / times.size)
      :median => median.of_times(times)
    },
    most: times.max() else panic("there's a time"),
  }
}

spec fn is_typical_startup(typical: Breakdown, startups: [Breakdown], average: Average) -> Bool {
  match average {
    :mean => typical.is_mean_of(startups)
    :median => is_median_startup(typical, startups)
  }
}

fn typical_startup(startups: [Breakdown], average: Average) -> Breakdown {
  require startups.size > 0
  claim is_typical_startup(result, startups, average)

  match average {
    :mean => breakdown.mean(startups)
    :median => median.of_startups(startups)
  }
}

// One start, and what follows from it.
type Analysis {
  startups: List<Breakdown>,
  timeline: Timeline,
  chain: List<Size>,
  slacks: List<Micros?>,
  savings: List<Micros>,
}
  claim @timeline.startups == @startups.map(startup => added_up(startup))
  claim @slacks.size == @startups.size and @savings.size == @startups.size
  claim @timeline.is_deciding_chain(@chain)
  claim every service, slack in @slacks { @timeline.is_slack(service, slack) }
  claim every service, slack in @slacks { @timeline.paths_have_slack(service, slack) }
  claim every service, saving in @savings { @timeline.is_direct_saving(service, saving) }
  claim every service, saving in @savings { @chain.has(service) or saving == 0 }

fn analyze(plan: Plan, startups: [Breakdown]) -> Analysis {
  claim result.startups == startups and result.timeline.graph == plan.prerequisites

  measured = Timeline(plan.prerequisites, startups.map(startup => startup.total()))
  Analysis {
    startups,
    chain: measured.deciding_chain(),
    slacks: measured.slacks(),
    savings: List.filled_by(startups.size, service => measured.direct_saving(service)),
    timeline: measured,
  }
}

// A service's slack is what its longest path falls short of the screen's time.
fn Analysis.longest_path_through(self, service: Size) -> Micros? {
  claim is_path_limit(result, service, @timeline.graph, @startups)

  @timeline.screen_ready_at() - try @slacks[service]
}

fn analyze_each(plan: Plan, starts: [List<Breakdown>]) -> List<Analysis> {
  claim result.size == starts.size
  claim every at, start in result {
    start.startups == starts[at] and start.timeline.graph == plan.prerequisites
  }

  starts.map(startups => analyze(plan, startups))
}

// Each start has a breakdown for each of the plan's services.
pub fn summarize(plan: Plan, starts: [List<Breakdown>], average: Average) -> Summary {
  require starts.size > 0
  claim result.start_count() == starts.size and result.average == average
  claim result.screen == plan.services[plan.prerequisites.screen].name
  claim result.screen_ready_at.is_of(
    analyze_each(plan, starts).map(start => start.timeline.screen_ready_at()),
    average,
  )
  claim result.screen_times
    == analyze_each(plan, starts).map(start => start.timeline.screen_ready_at())
  claim are_rows_of(result.services, plan, analyze_each(plan, starts), average)
  claim are_chains_of(result.chains, plan, analyze_each(plan, starts))
  claim result.limits_paths_of(plan, starts)

  // Each chain can be followed in the user's list, from a service that needs nothing to the screen.
  claim if plan.numbers_match_names() {
    every chain in result.chains { is_listed_path(chain.services, plan.services, result.screen) }
  }

  // Nobody is sent to speed up a service whose name is in none of the chains.
  claim every row in result.services {
    if is_off_all(result.chains, row.name) { row.gets_no_credit() }
  }

  analyses = analyze_each(plan, starts)
  chains = count_chains(plan, analyses)
  services = summarize_services(plan, analyses, average)
  screen_times = analyses.map(start => start.timeline.screen_ready_at())
  proof chains_follow_the_list(chains, plan, analyses)
  proof rows_off_the_chains_save_nothing(services, chains, plan, analyses, average)
  Summary {
    average,
    screen: plan.services[plan.prerequisites.screen].name,
    screen_ready_at: Spread.of(screen_times, average),
    screen_times,
    chains,
    services,
  }
}

// Each service has a row, with its own name and its own figures, and there are no other rows.
spec fn are_rows_of(
  rows: [ServiceSummary],
  plan: Plan,
  analyses: [Analysis],
  average: Average,
) -> Bool {
  rows.size == plan.services.size
    and (every number, service in plan.services {
      any row in rows {
        row.name == service.name and row.has_figures_of(number, analyses, average)
      }
    })
    and every row in rows {
      any number, service in plan.services {
        row.name == service.name and row.has_figures_of(number, analyses, average)
      }
    }
}

fn summarize_services(plan: Plan, analyses: [Analysis], average: Average) -> List<ServiceSummary> {
  claim are_rows_of(result, plan, analyses, average)

  rows = List.filled_by(plan.services.size, service => {
    summarize_service(plan.services[service].name, service, analyses, average)
  })

  rows.sorted_by(row => row.ready_at.typical)
}

spec fn ServiceSummary.has_figures_of(
  self,
  service: Size,
  analyses: [Analysis],
  average: Average,
) -> Bool {
  if any start in analyses { service >= start.startups.size } { return false }
  slacks = analyses.filter_map(start => start.slacks[service])
  @ready_at.is_of(analyses.map(start => start.timeline.ready_at[service]), average)
    and is_typical_startup(
      @typical_startup,
      analyses.map(start => start.startups[service]),
      average,
    )
    and @starts_on_chain == analyses.count(start => start.chain.has(service))
    and @direct_saving.is_of(analyses.map(start => start.savings[service]), average)
    and (every start in analyses {
      is_path_limit(@longest_path, service, start.timeline.graph, start.startups)
    })
    and if @slack is some(spread) { spread.is_of(slacks, average) } else { slacks.size == 0 }
}

pub spec fn Summary.limits_paths_of(self, plan: Plan, starts: [List<Breakdown>]) -> Bool {
  every number, service in plan.services {
    any row in @services {
      row.name == service.name and every startups in starts {
        is_path_limit(row.longest_path, number, plan.prerequisites, startups)
      }
    }
  }
}

pub spec fn path_length(path: [Size], startups: [Breakdown]) -> Int {
  path.sum(service => if service < startups.size { added_up(startups[service]) } else { 0 })
}

// Whether no path through the service is longer than `limit`. If that's none, there's no such path.
spec fn is_path_limit(
  limit: Micros?,
  service: Size,
  graph: Prerequisites,
  startups: [Breakdown],
) -> Bool {
  every path: List<Size> {
    if graph.is_path(path) and path.has(service) {
      limit is some(longest) and path_length(path, startups) <= longest
    }
  }
}

fn summarize_service(
  name: Str,
  service: Size,
  analyses: [Analysis],
  average: Average,
) -> ServiceSummary {
  require analyses.size > 0
  claim result.name == name and result.has_figures_of(service, analyses, average)
  claim if every start in analyses { not start.chain.has(service) } {
    result.direct_saving == Spread { least: 0, typical: 0, most: 0 }
  }

  slacks = analyses.filter_map(start => start.slacks[service])
  ServiceSummary {
    name,
    ready_at: Spread.of(analyses.map(start => start.timeline.ready_at[service]), average),
    typical_startup: typical_startup(analyses.map(start => start.startups[service]), average),
    starts_on_chain: analyses.count(start => start.chain.has(service)),
    slack: if slacks.is_empty() { none } else { Spread.of(slacks, average) },
    direct_saving: Spread.of(analyses.map(start => start.savings[service]), average),
    longest_path: analyses.filter_map(start => start.longest_path_through(service)).max(),
  }
}

spec fn is_off_all(chains: [Chain], name: Text) -> Bool {
  every chain in chains { not chain.services.has(name) }
}

spec fn ServiceSummary.gets_no_credit(self) -> Bool {
  @direct_saving == Spread { least: 0, typical: 0, most: 0 } and @starts_on_chain == 0
}

spec fn is_listed_path(names: [Text], services: [Service], screen: Str) -> Bool {
  names.size > 0
    and names[names.size - 1] == screen
    and (any first in services { first.name == names[0] and first.after.size == 0 })
    and every at in 1..names.size {
      any later in services {
        later.name == names[at] and any need in later.after { need == names[at - 1] }
      }
    }
}

// Each start's deciding chain is listed once, with how many starts it decided, and no other is.
spec fn are_chains_of(chains: [Chain], plan: Plan, analyses: [Analysis]) -> Bool {
  chains.sum(chain => chain.starts) == analyses.size
    and (every start in analyses {
      any chain in chains { are_names_of(chain.services, start.chain, plan.services) }
    })
    and every chain in chains {
      any start in analyses {
        are_names_of(chain.services, start.chain, plan.services)
          and chain.starts == analyses.count(other => other.chain == start.chain)
      }
    }
}

fn count_chains(plan: Plan, analyses: [Analysis]) -> List<Chain> {
  claim are_chains_of(result, plan, analyses)

  var counts = Map<List<Size>, Int>()
  for at, start in analyses {
    invariant counts.values().sum() == at
    invariant every earlier in analyses[..at] { counts.has(earlier.chain) }
    invariant every chain, starts in counts {
      starts > 0 and starts == analyses[..at].count(earlier => earlier.chain == chain)
    }

    counts.increment(start.chain)
  }

  chains = counts.map((chain, starts) => {
    Chain { services: chain.map(service => copy plan.services[service].name), starts }
  })

  chains.sorted_by(chain => -chain.starts)
}
