import ./drawn_needs

// Services 1 and 2 both need 0, and the screen, 3, needs both. The screen doesn't need 4.
fn diamond(startups: [Micros]) -> Timeline {
  Timeline(Prerequisites { needs: [[], [0], [0], [1, 2], [0]], screen: 3 }, startups)
}

test "the chain goes through the prerequisite that was ready last" {
  expect diamond([1, 5, 9, 2, 0]).ready_at == [1, 6, 10, 12, 1]
  expect diamond([1, 5, 9, 2, 0]).deciding_chain() == [0, 2, 3]
  expect diamond([1, 9, 5, 2, 0]).deciding_chain() == [0, 1, 3]
}

test "the chain ends at the screen, even if another service is ready later" {
  expect diamond([1, 5, 9, 2, 99]).deciding_chain() == [0, 2, 3]
}

test "a tie goes to the prerequisite that's listed first" {
  expect diamond([1, 5, 5, 2, 0]).deciding_chain() == [0, 1, 3]
}

// Startups are short, so that ties are common.
type ShortTime = Int where 0 <= it <= 4
data DrawnService { needs: u8, startup: ShortTime }
data Drawn { services: [DrawnService; 7], screen: u8 }

fn Drawn.timeline(self) -> Timeline {
  needs = drawn_needs.from_bits(@services.map(drawn => drawn.needs))
  Timeline(Prerequisites { needs, screen: 6 - @screen % 7 }, @services.map(drawn => drawn.startup))
}

// The model lists every path of prerequisites, and takes the screen's time to be the longest.
fn paths_to(graph: Prerequisites, service: Size) -> List<List<Size>> {
  if graph.needs[service].is_empty() { return [[service]] }
  graph.needs[service].flat_map(need => paths_to(graph, need)).map(path => path + [service])
}

fn longest_path(graph: Prerequisites, startups: [Micros]) -> Int {
  lengths = paths_to(graph, graph.screen).map(path => path.sum(service => startups[service]))
  lengths.max() else panic("the screen is on a path")
}

test "the chain is a longest path to the screen" (drawn: Drawn) {
  timeline = drawn.timeline()
  chain = timeline.deciding_chain()
  longest = longest_path(timeline.graph, timeline.startups)
  expect paths_to(timeline.graph, timeline.graph.screen).has(chain)
  expect chain.sum(service => timeline.startups[service]) == longest
  expect timeline.screen_ready_at() == longest
}

fn Timeline.savings(self) -> List<Int> {
  List.filled_by(@ready_at.size, service => @direct_saving(service))
}

test "a saving stops where another chain takes over" {
  expect diamond([1, 5, 9, 2, 99]).savings() == [1, 0, 4, 2, 0]
}

test "neither of two tied services saves anything alone" {
  expect diamond([1, 5, 5, 2, 0]).savings() == [1, 0, 0, 2, 0]
}

test "a saving is what the longest path loses" (drawn: Drawn) {
  timeline = drawn.timeline()
  for service, saving in timeline.savings() {
    expect saving == timeline.screen_ready_at() - timeline.screen_time_if(service, takes: 0)
  }
}

fn Timeline.screen_time_if(self, service: Size, takes: Micros) -> Int {
  var startups = copy @startups
  startups[service] = takes
  longest_path(@graph, startups)
}

test "a service that the screen doesn't need has no limit to its slack" {
  expect diamond([1, 5, 9, 2, 99]).slacks() == [0, 4, 0, 0, none]
}

test "a service can use all of its slack, and no more" (drawn: Drawn) {
  timeline = drawn.timeline()
  on_time = timeline.screen_ready_at()
  for service, slack in timeline.slacks() {
    if slack is some(spare) {
      longest = timeline.startups[service] + spare
      expect timeline.screen_time_if(service, takes: longest) == on_time
      expect timeline.screen_time_if(service, takes: longest + 1) == on_time + 1
    } else {
      expect timeline.screen_time_if(service, takes: 1000) == on_time
    }
  }
}
