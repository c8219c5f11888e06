// Carries what's proved of service numbers over to their names.
part of summary

proof fn chains_follow_the_list(chains: [Chain], plan: Plan, analyses: [Analysis]) {
  require are_chains_of(chains, plan, analyses)
  require every start in analyses { start.timeline.graph == plan.prerequisites }

  spec screen = plan.services[plan.prerequisites.screen].name
  claim if plan.numbers_match_names() {
    every chain in chains { is_listed_path(chain.services, plan.services, screen) }
  }

  if not plan.numbers_match_names() { return }
  prove every chain in chains {
    every start in analyses {
      if are_names_of(chain.services, start.chain, plan.services) {
        is_listed_path(chain.services, plan.services, screen)
      }
    }
  } by {
    chain_follows_the_list(chain.services, plan, start)
  }
}

proof fn chain_follows_the_list(names: [Text], plan: Plan, start: Analysis) {
  require plan.numbers_match_names(), start.timeline.graph == plan.prerequisites
  require are_names_of(names, start.chain, plan.services)
  claim is_listed_path(names, plan.services, plan.services[plan.prerequisites.screen].name)

  prove every at in 1..names.size {
    any need in plan.services[start.chain[at]].after { need == names[at - 1] }
  }
}

proof fn rows_off_the_chains_save_nothing(
  rows: [ServiceSummary],
  chains: [Chain],
  plan: Plan,
  analyses: [Analysis],
  average: Average,
) {
  require are_rows_of(rows, plan, analyses, average), are_chains_of(chains, plan, analyses)
  claim every row in rows {
    if is_off_all(chains, row.name) { row.gets_no_credit() }
  }

  prove every row in rows {
    every number, service in plan.services {
      if is_off_all(chains, service.name) and row.has_figures_of(number, analyses, average) {
        row.gets_no_credit()
      }
    }
  } by {
    prove every start in analyses { not start.chain.has(number) }
    row_off_the_chains_saves_nothing(row, number, analyses, average)
  }
}

proof fn row_off_the_chains_saves_nothing(
  row: ServiceSummary,
  service: Size,
  analyses: [Analysis],
  average: Average,
) {
  require row.has_figures_of(service, analyses, average)
  require every start in analyses { not start.chain.has(service) }
  claim row.gets_no_credit()

  prove every start in analyses { service < start.savings.size and start.savings[service] == 0 }

  savings = analyses.map(start => start.savings[service])
  prove row.direct_saving.is_of(savings, average)
  prove every saving in savings { saving == 0 }
  prove savings.sum() == 0
}
