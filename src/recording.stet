// A saved run. It knows services by name, and keeps the list in its author's order, since that
// order settles ties in the report.
import json { Json }
import ./breakdown { Breakdown }
import ./plan { Name, Plan, ServiceList }
import ./start { Measurement }
import ./summary { Average, Summary }
import ./warnings { Warnings }

const max_time = 1_000_000_000_000

pub data Recording { list: ServiceList, starts: Starts }
pub data Start { times: Map<Text, Times>, held_up: Bool = false, failed: List<Name> = [] }

Recording is Json { is_saved = true }

pub type Starts = List<Start> where it.size > 0, "can't be empty"

pub type Times = Breakdown
  where it.computing <= max_time
      and it.queueing <= max_time
      and it.storage <= max_time
      and it.sleep <= max_time
      and it.unexplained <= max_time, "can't have a time of over 10^12 microseconds"

pub type Problem = unknown_service(start: Int, name: Text) | missing_service(start: Int, name: Text)

pub Problem is Shown {
  fn text(self) -> LogLine {
    match self {
      :unknown_service(start, name) => "start {start} names {name}, which isn't a service"
      :missing_service(start, name) => "start {start} has no times for {name}"
    }
  }
}

pub type TooLong { service: Text }

pub TooLong is Shown {
  fn text(self) -> LogLine { "{@service} has a time of over 10^12 microseconds" }
}

// `numbered` is the list's plan, in whose order the services were measured.
pub fn Recording.of(list: ServiceList, numbered: Plan, measurements: [Measurement]) -> Recording {
  claim if succeeds and numbered.services.all_distinct(service => service.name) {
    result.list == list
      and result.starts.size == measurements.size
      and every at, start in result.starts { start.records(measurements[at], numbered) }
  }

  Recording { list, starts: measurements.map(measured => Start.of(numbered, measured)) }
}

spec fn Start.records(self, measured: Measurement, numbered: Plan) -> Bool {
  @warnings() == measured.warnings and every number, service in numbered.services {
    number < measured.startups.size and @times.get(service.name) == measured.startups[number]
  }
}

fn Start.of(numbered: Plan, measured: Measurement) -> Start {
  claim if succeeds and numbered.services.all_distinct(service => service.name) {
    result.records(measured, numbered)
  }

  var times = Map<Text, Times>()
  for number, service in numbered.services {
    times[service.name] = Times.of(measured.startups[number])
      else fail TooLong { service: service.name }
  }

  Start { times, held_up: measured.warnings.held_up, failed: measured.warnings.failed }
}

pub fn Recording.encode(self) -> Text {
  claim json.means(result, self)

  json.pretty(json.encode(self)) + "\n"
}

pub fn parse(source: [u8]) -> Recording {
  recorded = json.decode_strict<Recording>(source)
  names = Set.of(plan.number_services(recorded.list).services.map(service => "{service.name}"))
  for at, start in recorded.starts { start.check_names(at + 1, names) }
  recorded
}

fn Start.check_names(self, number: Int, services: Set<Text>) {
  for name, _ in @times {
    if not services.has(name) { fail Problem.unknown_service(number, name) }
  }

  for name in @failed {
    if not services.has(name) { fail Problem.unknown_service(number, name) }
  }

  for name in services {
    if not @times.has(name) { fail Problem.missing_service(number, name) }
  }
}

pub fn Recording.summarize(self, average: Average) -> Summary {
  numbered = plan.number_services(@list)
  summary.summarize(numbered, @starts.map(start => start.startups(numbered)), average)
}

fn Start.startups(self, numbered: Plan) -> List<Breakdown> {
  claim result.size == numbered.services.size
  claim every number, service in numbered.services { @times.get(service.name) == result[number] }

  numbered.services.map(
    service => copy (@times.get(service.name) else panic("each service has times"))
  )
}

pub fn Start.warnings(self) -> Warnings { Warnings { failed: @failed, held_up: @held_up } }
