import ./drawn_recordings { DrawnRecording }
import ./plan { ServiceList }
import ./recording { Start }
import ./summary { Average }

// The model lists every path, by name.
fn paths_to(list: ServiceList, name: Text) -> List<List<Text>> {
  service = list.services.first_where(each => each.name == name) else panic("it's listed")
  if service.after.is_empty() { return [[name]] }
  service.after.flat_map(need => paths_to(list, need)).map(path => path + [name])
}

fn length(path: [Text], start: Start) -> Int {
  path.sum(name => start.times.get(name)?.total() else panic("it has times"))
}

type HalfTicks = Int where 1 <= it <= 80

test "a verdict is what trying every path in every start gives" (
  drawn: DrawnRecording,
  half_ticks: HalfTicks,
) {
  goal = half_ticks * 25
  recorded = drawn.recording()
  figures = recorded.summarize(each(Average.all))
  paths = paths_to(recorded.list, recorded.list.screen)
  var overruns = List<Overrun>()
  for row in figures.services {
    var excess = 0
    for path in paths.filter(each => each.has(row.name)) {
      for start in recorded.starts { excess = max(excess, length(path, start) - goal) }
    }

    if excess > 0 { overruns.push(Overrun { service: row.name, excess }) }
  }

  starts_met = recorded.starts.count(start => paths.all(path => length(path, start) <= goal))
  expect judge(figures, goal) == Verdict { goal, starts: 3, starts_met, overruns }
}
