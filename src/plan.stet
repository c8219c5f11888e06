// Reads the list of services, and puts them in an order that they can start in.
import graph
import json { Json }
import ./timeline { Prerequisites }

pub type Name = Text
  where not it.is_blank() and not it.chars.any(c => c.is_unsafe_to_print()),
    "must be a printable name"

pub type CommandLine = List<Text> where it.size > 0, "must name a program"
pub type Marker = Text where it.size > 0, "can't be empty"

// How a service announces that it's ready.
pub type ReadySignal = notify | exit | prints(Marker)

pub data Service { name: Name, command: CommandLine, after: List<Name> = [], ready: ReadySignal }
pub data ServiceList is Json { screen: Name, services: List<Service>, reset: CommandLine? }

// A service's number in `prerequisites` is its position in `services`.
// `reset` runs before each start, as to empty the caches that the last one filled.
pub data Plan { services: List<Service>, prerequisites: Prerequisites, reset: CommandLine? = none }
  where services.size == prerequisites.needs.size

pub type Problem =
  | repeated_name(Text)
  | unknown_screen(Text)
  | unknown_prerequisite(service: Text, need: Text)
  | cycle(List<Text>)

pub Problem is Shown {
  fn text(self) -> LogLine {
    match self {
      :repeated_name(name) => "two services are named {name}"
      :unknown_screen(name) => "the screen is {name}, which isn't a service"
      :unknown_prerequisite(service, need) => "{service} comes after {need}, which isn't a service"
      :cycle(names) => "these services' prerequisites form a cycle: {names.join(", ")}"
    }
  }
}

// Whether each service's numbered prerequisites are the ones that its `after` names, in that order.
pub spec fn Plan.numbers_match_names(self) -> Bool {
  every number, needs in @prerequisites.needs {
    are_names_of(@services[number].after, needs, @services)
  }
}

pub spec fn are_names_of(names: [Text], numbers: [Size], services: [Service]) -> Bool {
  names.size == numbers.size and every at, number in numbers {
    number < services.size and names[at] == services[number].name
  }
}

pub fn parse(source: [u8]) -> ServiceList { json.decode_strict<ServiceList>(source) }

pub spec fn Plan.is_numbering_of(self, listed: ServiceList) -> Bool {
  @numbers_match_names()
    and @services[@prerequisites.screen].name == listed.screen
    and listed.services.all_distinct(service => service.name)
    and every service in @services { listed.services.has(service) }
}

pub fn number_services(listed: ServiceList) -> Plan {
  claim if succeeds { result.is_numbering_of(listed) }

  services = in_starting_order(listed.services)
  var numbers = Map<Text, Size>(), needs = List<List<Size>>()
  for number, service in services {
    invariant every name, earlier in numbers { earlier < number and services[earlier].name == name }
    invariant needs.size == number

    // This is `numbers_match_names`, for the services so far.
    invariant every earlier in 0..number {
      are_names_of(services[earlier].after, needs[earlier], services)
    }

    needs.push(service.after.map(need => numbers.get(need) else panic("prerequisites come first")))
    numbers[service.name] = number
  }

  screen = numbers.get(listed.screen) else fail Problem.unknown_screen(listed.screen)
  Plan { services, prerequisites: Prerequisites { needs, screen }, reset: listed.reset }
}

fn in_starting_order(services: [Service]) -> List<Service> {
  claim if succeeds { services.all_distinct(service => service.name) }
  claim if succeeds {
    every service in result { services.has(service) }
  }

  var by_name = Map<Text, Service>()
  for service in services {
    invariant every _, earlier in by_name { services.has(earlier) }

    if by_name.has(service.name) { fail Problem.repeated_name(service.name) }
    by_name[service.name] = service
  }

  var edges = List<(Text, Text)>()
  for service in services {
    for need in service.after {
      if not by_name.has(need) { fail Problem.unknown_prerequisite(service.name, need) }
      edges.push((service.name, need))
    }
  }

  match graph.dependency_order(by_name.keys(), edges) {
    :sorted(names) =>
      names.map(name => copy (by_name.get(name) else panic("sorting adds no names")))
    :cycle(names) => fail Problem.cycle(names)
  }
}
