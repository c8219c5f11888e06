// The inductions behind the claims on savings and slack.
part of timeline

// A late service makes nothing earlier, and makes nothing later by more than its own delay.
proof fn delay_never_grows(before: Timeline, after: Timeline, late: Size, count: Size) {
  require before.differs_only_in(late, after), after.startups[late] >= before.startups[late]
  require count <= before.ready_at.size
  claim every service in 0..min(count, late) { after.ready_at[service] == before.ready_at[service] }
  claim every service in 0..count {
    0
      <= after.ready_at[service] - before.ready_at[service]
      <= after.startups[late] - before.startups[late]
  }

  if count > 0 { delay_never_grows(before, after, late, count - 1) }
}

proof fn untouched_chain_is_no_earlier(before: Timeline, after: Timeline, chain: [Size], at: Int) {
  require after.graph == before.graph, before.is_deciding_chain(chain), 0 <= at < chain.size
  require every service in chain { after.startups[service] == before.startups[service] }
  claim after.ready_at[chain[at]] >= before.ready_at[chain[at]]

  if at > 0 { untouched_chain_is_no_earlier(before, after, chain, at - 1) }
}

proof fn slack_is_exact(before: Timeline, late: Size, slacks: [Micros?]) {
  require before.are_safe_slacks(slacks), late < slacks.size
  require every service in 0..slacks.size { before.is_limited(slacks, service, 0) }
  claim before.is_slack(late, slacks[late])

  prove every after: Timeline {
    if before.differs_only_in(late, after) and after.startups[late] >= before.startups[late] {
      after.screen_ready_at()
        == before.screen_ready_at()
          + excess(after.startups[late] - before.startups[late], slacks[late])
    }
  } by {
    delay_never_grows(before, after, late, slacks.size)
    only_the_excess_overruns_slack(before, after, late, slacks, slacks.size)
    overrun_reaches_the_screen(before, after, late, slacks)
  }
}

// A service that's ready later than its slack allows delays the screen by at least the difference.
proof fn overrun_reaches_the_screen(
  before: Timeline,
  after: Timeline,
  service: Size,
  slacks: [Micros?],
) {
  require before.are_safe_slacks(slacks), service < slacks.size, after.graph == before.graph
  require every each in 0..slacks.size { before.is_limited(slacks, each, 0) }
  require every each in 0..slacks.size { after.startups[each] >= before.startups[each] }
  claim if slacks[service] is some(slack) {
    after.screen_ready_at() - before.screen_ready_at()
      >= after.ready_at[service] - before.ready_at[service] - slack
  }

  decreases slacks.size - service

  prove every next in service + 1..slacks.size {
    if before.leaves_no_time(slacks, service, next) and slacks[next] is some(slack) {
      after.screen_ready_at() - before.screen_ready_at()
        >= after.ready_at[next] - before.ready_at[next] - slack
    }
  } by {
    overrun_reaches_the_screen(before, after, next, slacks)
  }
}

proof fn only_the_excess_overruns_slack(
  before: Timeline,
  after: Timeline,
  late: Size,
  slacks: [Micros?],
  count: Size,
) {
  require before.are_safe_slacks(slacks), before.differs_only_in(late, after)
  require count <= slacks.size
  claim every service in 0..min(count, late) { after.ready_at[service] <= before.ready_at[service] }
  claim every service in 0..count {
    if slacks[service] is some(slack) {
      overrun = excess(after.startups[late] - before.startups[late], slacks[late])
      after.ready_at[service] <= before.ready_at[service] + slack + overrun
    }
  }

  if count > 0 {
    only_the_excess_overruns_slack(before, after, late, slacks, count - 1)
  }
}

proof fn every_path_has_slack(start: Timeline, service: Size, slacks: [Micros?]) {
  require start.are_safe_slacks(slacks), service < slacks.size
  claim start.paths_have_slack(service, slacks[service])

  prove every path: List<Size> {
    every at in 0..path.size {
      if start.graph.is_path(path) and path[at] == service {
        slacks[service] is some(slack) and start.length_of(path) + slack <= start.screen_ready_at()
      }
    }
  } by {
    path_fits_up_to(start, path, at)
    path_fits_after(start, path, at, slacks)
  }
}

proof fn path_fits_up_to(start: Timeline, path: [Size], at: Int) {
  require start.graph.is_path(path), 0 <= at < path.size
  claim start.length_of(path[..at + 1]) <= start.ready_at[path[at]]

  if at > 0 { path_fits_up_to(start, path, at - 1) }
}

proof fn path_fits_after(start: Timeline, path: [Size], at: Int, slacks: [Micros?]) {
  require start.are_safe_slacks(slacks), start.graph.is_path(path), 0 <= at < path.size

  spec rest = start.length_of(path) - start.length_of(path[..at + 1])
  claim slacks[path[at]] is some(slack)
    and start.ready_at[path[at]] + slack + rest <= start.screen_ready_at()

  decreases path.size - at

  if at + 1 < path.size { path_fits_after(start, path, at + 1, slacks) }
}
