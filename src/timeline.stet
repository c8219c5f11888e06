// When each service became ready in one start, and which of them decided the screen's time.
// Services are known here only by number.
import ./breakdown { Micros }

part timeline_lemmas

// `needs` lists each service's prerequisites. They have lower numbers, so there's no cycle.
pub data Prerequisites { needs: List<List<Size>>, screen: Size }
  where screen < needs.size,
    every service in 0..needs.size {
      every need in needs[service] { need < service }
    }

pub type Timeline {
  pub readonly graph: Prerequisites,
  pub readonly startups: List<Micros>,
  pub readonly ready_at: List<Micros>,
}
  claim @startups.size == @graph.needs.size and @ready_at.size == @graph.needs.size
  claim every service in 0..@ready_at.size {
    is_release_time(@ready_at[service] - @startups[service], @graph.needs[service], @ready_at)
  }

// A service is released when the last of its prerequisites is ready, or at 0 if it has none.
spec fn is_release_time(time: Int, needs: [Size], ready_at: [Micros]) -> Bool {
  (every need in needs { need < ready_at.size and ready_at[need] <= time })
    and if needs.size == 0 {
      time == 0
    } else {
      any need in needs { ready_at[need] == time }
    }
}

pub fn Timeline.new(graph: Prerequisites, startups: [Micros]) -> Timeline {
  require startups.size == graph.needs.size
  claim result.graph == graph and result.startups == startups

  Timeline { graph, startups, ready_at: ready_times(graph, startups) }
}

fn ready_times(graph: Prerequisites, startups: [Micros]) -> List<Micros> {
  require startups.size == graph.needs.size
  claim result.size == startups.size
  claim every service in 0..result.size {
    is_release_time(result[service] - startups[service], graph.needs[service], result)
  }

  var ready_at = List<Micros>()
  for service, startup in startups {
    released_at = if last_ready(graph.needs[service], ready_at) is some(need) {
      ready_at[need]
    } else {
      0
    }

    ready_at.push(released_at + startup)
  }

  ready_at
}

fn last_ready(needs: [Size], ready_at: [Micros]) -> Size? { needs.max_by(need => ready_at[need]) }

// A deciding chain leads from a service with no prerequisites to the screen. Each link is a
// prerequisite of the next, and none of that one's other prerequisites was ready later. A start has
// several such chains if there's a tie.
pub spec fn Timeline.is_deciding_chain(self, chain: [Size]) -> Bool {
  @leads_to_screen(chain) and @graph.needs[chain[0]].size == 0
}

spec fn Timeline.leads_to_screen(self, chain: [Size]) -> Bool {
  chain.size > 0
    and chain[chain.size - 1] == @graph.screen
    and (every service in chain { service < @ready_at.size })
    and every at in 1..chain.size { @is_last_prerequisite(chain[at - 1], chain[at]) }
}

// Whether `later` needs `earlier`, and needs nothing that was ready after it.
spec fn Timeline.is_last_prerequisite(self, earlier: Size, later: Size) -> Bool {
  later < @graph.needs.size
    and @graph.needs[later].has(earlier)
    and every other in @graph.needs[later] { @ready_at[other] <= @ready_at[earlier] }
}

pub fn Timeline.screen_ready_at(self) -> Micros { @ready_at[@graph.screen] }

pub fn Timeline.deciding_chain(self) -> List<Size> {
  claim @is_deciding_chain(result)

  // The chain accounts for all of the wait for the screen.
  claim result.sum(service => @startups[service]) == @screen_ready_at()

  var chain: List<Size> = [@graph.screen]
  while last_ready(@graph.needs[chain[0]], @ready_at) is some(need) {
    invariant chain.sum(service => @startups[service])
      == @ready_at[@graph.screen] - (@ready_at[chain[0]] - @startups[chain[0]])

    chain.insert(0, need)
  }

  chain
}

// Whether `changed` is this start, except that one service may take a different time.
pub spec fn Timeline.differs_only_in(self, service: Size, changed: Timeline) -> Bool {
  changed.graph == @graph and service < @ready_at.size and every other in 0..@ready_at.size {
    other == service or changed.startups[other] == @startups[other]
  }
}

// A direct saving is how much earlier the screen would be ready if this service took no time, and
// all the others took as long as they did.
pub spec fn Timeline.is_direct_saving(self, service: Size, saving: Int) -> Bool {
  every faster: Timeline {
    if @differs_only_in(service, faster) and faster.startups[service] == 0 {
      saving == @screen_ready_at() - faster.screen_ready_at()
    }
  }
}

pub fn Timeline.direct_saving(self, service: Size) -> Micros {
  require service < @ready_at.size
  claim @is_direct_saving(service, result)

  // No service is credited with more time than it took.
  claim result <= @startups[service]

  // One deciding chain that avoids the service is enough to rule out a saving. There's always a
  // deciding chain, so this covers a service that's outside all of them.
  claim every chain: List<Size> {
    if @is_deciding_chain(chain) and not chain.has(service) { result == 0 }
  }

  var startups = copy @startups
  startups[service] = 0
  faster = Timeline(@graph, startups)
  prove every chain: List<Size> {
    if @is_deciding_chain(chain) and not chain.has(service) {
      faster.ready_at[@graph.screen] >= @ready_at[@graph.screen]
    }
  } by {
    untouched_chain_is_no_earlier(self, faster, chain, chain.size - 1)
  }

  proof delay_never_grows(faster, self, service, @ready_at.size)
  prove every same: Timeline {
    if @differs_only_in(service, same) and same.startups[service] == 0 {
      same.screen_ready_at() == faster.screen_ready_at()
    }
  } by {
    delay_never_grows(faster, same, service, @ready_at.size)
  }

  @screen_ready_at() - faster.screen_ready_at()
}

// Slack is how much longer a service could take, alone, without delaying the screen. Any more
// delays the screen by the excess. It's none if no delay would, since the screen doesn't need the
// service.
pub spec fn Timeline.is_slack(self, service: Size, slack: Micros?) -> Bool {
  every slower: Timeline {
    if @differs_only_in(service, slower) and slower.startups[service] >= @startups[service] {
      delay = slower.startups[service] - @startups[service]
      slower.screen_ready_at() == @screen_ready_at() + excess(delay, slack)
    }
  }
}

spec fn excess(delay: Int, slack: Micros?) -> Int {
  if slack is some(spare) { max(delay - spare, 0) } else { 0 }
}

// A path follows prerequisites from a service that has none to the screen.
pub spec fn Prerequisites.is_path(self, path: [Size]) -> Bool {
  path.size > 0
    and (every service in path { service < @needs.size })
    and @needs[path[0]].size == 0
    and path[path.size - 1] == @screen
    and every at in 1..path.size { @needs[path[at]].has(path[at - 1]) }
}

pub spec fn Timeline.length_of(self, path: [Size]) -> Int {
  path.sum(service => @startups.get(service) else 0)
}

// Whether every path through the service falls short of the screen's time by at least `slack`.
pub spec fn Timeline.paths_have_slack(self, service: Size, slack: Micros?) -> Bool {
  every path: List<Size> {
    if @graph.is_path(path) and path.has(service) {
      slack is some(spare) and @length_of(path) + spare <= @screen_ready_at()
    }
  }
}

pub fn Timeline.slacks(self) -> List<Micros?> {
  claim @are_safe_slacks(result)
  claim every service, slack in result { @is_slack(service, slack) } by {
    slack_is_exact(self, service, result)
  }

  claim every service, slack in result { @paths_have_slack(service, slack) } by {
    every_path_has_slack(self, service, result)
  }

  var slacks: List<Micros?> = List.filled(@ready_at.size, none)
  slacks[@graph.screen] = 0
  for service in reverse 0..slacks.size {
    // Whatever needs a service has a higher number, so its slack is final when the loop reaches it.
    invariant every done in service..slacks.size {
      every need in @graph.needs[done] { @leaves_time(slacks, need, done) }
    }

    invariant every each in 0..slacks.size { @is_limited(slacks, each, service) }

    slack = slacks[service] else continue
    latest_release = @ready_at[service] - @startups[service] + slack
    for at, need in @graph.needs[service] {
      invariant slacks.size == @ready_at.size and slacks[@graph.screen] == 0
      invariant slacks[service] == slack

      invariant every earlier in @graph.needs[service][..at] {
        @leaves_time(slacks, earlier, service)
      }

      room = latest_release - @ready_at[need]
      slacks[need] = min(room, slacks[need] else room)
    }
  }

  slacks
}

spec fn Timeline.are_safe_slacks(self, slacks: [Micros?]) -> Bool {
  slacks.size == @ready_at.size and slacks[@graph.screen] == 0 and every service in 0..slacks.size {
    every need in @graph.needs[service] { @leaves_time(slacks, need, service) }
  }
}

// Whether `need` can use all of its slack without `service` overrunning its own.
spec fn Timeline.leaves_time(self, slacks: [Micros?], need: Size, service: Size) -> Bool {
  slack = slacks[service] else return true
  slacks[need] is some(used)
    and @ready_at[need] + used + @startups[service] <= @ready_at[service] + slack
}

// Whether there's a reason for this service to have no more slack: it's the screen, or any more
// would overrun the slack of a service, numbered `first` or above, that needs it.
spec fn Timeline.is_limited(self, slacks: [Micros?], service: Size, first: Size) -> Bool {
  slacks[service] is none
    or service == @graph.screen
    or any later in first..slacks.size { @leaves_no_time(slacks, service, later) }
}

// Whether `need`, by using all of its slack, would use up all of `service`'s too.
spec fn Timeline.leaves_no_time(self, slacks: [Micros?], need: Size, service: Size) -> Bool {
  @graph.needs[service].has(need)
    and slacks[service] is some(slack)
    and slacks[need] is some(used)
    and @ready_at[need] + used + @startups[service] == @ready_at[service] + slack
}
