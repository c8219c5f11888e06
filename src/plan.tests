import json
import random
import ./drawn_needs

fn entry(name: Str, after: List<Text> = []) -> Text {
  command: List<Text> = ["true"]
  json.object()
    .put("name", name)
    .put("command", command)
    .put("after", after)
    .put("ready", "exit")
    .finish()
}

fn parse_entries(screen: Str, entries: [Text]) -> Plan {
  source = `{"screen": ` + json.quote(screen) + `, "services": [` + entries.join(",") + "]}"
  number_services(parse(source))
}

test "each way of announcing readiness is read" {
  plan = parse_entries("b", [
    `{"name": "a", "command": ["mount", "/maps"], "ready": "exit"}`,
    `{"name": "b", "command": ["b"], "after": ["a"], "ready": {"prints": "up"}}`,
    `{"name": "c", "command": ["c"], "ready": "notify"}`,
  ])
  expect plan.services == [
    Service { name: "a", command: ["mount", "/maps"], ready: :exit },
    Service { name: "b", command: ["b"], after: ["a"], ready: :prints("up") },
    Service { name: "c", command: ["c"], ready: :notify },
  ]
}

test "a list that can't be started is refused" {
  expect parse_entries("a", []) fails Problem.unknown_screen("a")
  expect parse_entries("a", [entry("a"), entry("a")]) fails Problem.repeated_name("a")
  expect parse_entries("a", [entry("a", ["b"])]) fails Problem.unknown_prerequisite("a", "b")
  expect parse_entries("a", [entry("a", ["a"])]) fails Problem.cycle(_)
  expect parse_entries("a", [entry("a"), entry("b", ["c"]), entry("c", ["b"])]) fails Problem.cycle(
    _
  )
}

test "a misspelled, missing or empty field is refused" {
  service = each(
    `{"name": "a", "command": ["a"], "ready": "exit", "afer": []}`,
    `{"name": "a", "command": ["a"]}`,
    `{"name": "a", "command": [], "ready": "exit"}`,
    `{"name": "a", "command": ["a"], "ready": {"prints": ""}}`,
    `{"name": "", "command": ["a"], "ready": "exit"}`,
    `{"name": "a\n", "command": ["a"], "ready": "exit"}`,
  )
  expect parse_entries("a", [service]) fails json.Error { .. }
}

test "the numbered prerequisites are the listed ones, in any order" (masks: [u8; 6], seed: u32) {
  afters = drawn_needs.from_bits(masks).map(needs => needs.map(need => "{need}"))
  var entries = List.filled_by(afters.size, service => entry("{service}", afters[service]))
  var rng = random.new(seed)
  rng.shuffle(edit entries)

  plan = parse_entries("3", entries)
  expect plan.services.size == afters.size
  expect plan.services[plan.prerequisites.screen].name == "3"
  for listed, after in afters {
    number = plan.services.find_where(service => service.name == "{listed}") else panic("it's lost")
    expect plan.prerequisites.needs[number].map(need => "{plan.services[need].name}") == after
  }
}
