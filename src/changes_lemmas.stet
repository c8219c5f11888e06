// Shows that cuts and drops never make the screen later. A drop can renumber the services, so
// they're compared by name.
part of changes

pub spec fn needs_no_more(changed: ServiceList, recorded: ServiceList) -> Bool {
  changed.screen == recorded.screen
    and changed.services.size == recorded.services.size
    and every at, service in changed.services {
      service.name == recorded.services[at].name
        and every need in service.after { recorded.services[at].after.has(need) }
    }
}

pub spec fn takes_no_longer(changed: Start, recorded: Start) -> Bool {
  every name, startup in changed.times {
    recorded.times.get(name) is some(measured) and added_up(startup) <= added_up(measured)
  }
}

// One start of a recording, and what's worked out from it on the way to a report.
pub data Replayed { list: ServiceList, start: Start, numbered: Plan, timeline: Timeline }

pub spec fn Replayed.is_consistent(self) -> Bool {
  @numbered.is_numbering_of(@list)
    and @timeline.graph == @numbered.prerequisites
    and every number, service in @numbered.services {
      @start.times.get(service.name) is some(startup)
        and @timeline.startups[number] == added_up(startup)
    }
}

pub proof fn the_screen_is_never_later(before: Replayed, after: Replayed) {
  require before.is_consistent(), after.is_consistent()
  require needs_no_more(after.list, before.list), takes_no_longer(after.start, before.start)
  claim after.timeline.screen_ready_at() <= before.timeline.screen_ready_at()

  no_service_is_later(before, after, before.timeline.graph.screen, after.timeline.graph.screen)
}

// `was` and `now` are one service's numbers before and after.
spec fn is_same_service(before: Replayed, after: Replayed, was: Size, now: Size) -> Bool {
  was < before.numbered.services.size
    and now < after.numbered.services.size
    and before.numbered.services[was].name == after.numbered.services[now].name
}

proof fn no_service_is_later(before: Replayed, after: Replayed, was: Size, now: Size) {
  require before.is_consistent(), after.is_consistent(), is_same_service(before, after, was, now)
  require needs_no_more(after.list, before.list), takes_no_longer(after.start, before.start)
  claim after.timeline.ready_at[now] <= before.timeline.ready_at[was]
  decreases now

  released_at = before.timeline.ready_at[was] - before.timeline.startups[was]
  prove every at, need in after.timeline.graph.needs[now] {
    after.timeline.ready_at[need] <= released_at
  } by {
    need_was_recorded(before, after, was, now, at)
    prove every earlier in before.timeline.graph.needs[was] {
      if is_same_service(before, after, earlier, need) {
        after.timeline.ready_at[need] <= before.timeline.ready_at[earlier]
      }
    } by {
      no_service_is_later(before, after, earlier, need)
    }
  }
}

proof fn need_was_recorded(before: Replayed, after: Replayed, was: Size, now: Size, at: Size) {
  require before.is_consistent(), after.is_consistent(), is_same_service(before, after, was, now)
  require needs_no_more(after.list, before.list), at < after.timeline.graph.needs[now].size
  claim any earlier in before.timeline.graph.needs[was] {
    is_same_service(before, after, earlier, after.timeline.graph.needs[now][at])
  }

  prove before.list.services.has(before.numbered.services[was])
  prove after.list.services.has(after.numbered.services[now])
  prove before.numbered.services[was].after.has(after.numbered.services[now].after[at])
}
