// Changes to try on a recording. They make another recording, which is reported as any other is.
import cli
import ./breakdown { Category, Micros, added_up }
import ./plan { Name, Plan, Service, ServiceList }
import ./recording { Recording, Start }
import ./timeline { Timeline }

part changes_lemmas

data Cut { service: Text, category: Category, amount: Micros? }
data Link { service: Text, prerequisite: Name }

// `adds` is in the order given.
pub type Changes { cuts: List<Cut>, drops: Set<Link>, adds: Set<Link> }

table Kind | form: LogLine {
  cut      | "SERVICE:CATEGORY[=DURATION], with a recorded service and one of the five categories"
  drop     | "SERVICE:PREREQUISITE, with a prerequisite that the recorded service has"
  add      | "SERVICE:PREREQUISITE, with two recorded services, of which the first lacks the second"
}

pub type Problem = invalid(Kind, Text) | ambiguous(Kind, Text)

pub Problem is Shown {
  fn text(self) -> LogLine {
    match self {
      :invalid(kind, given) => "--{kind} {given} isn't {kind.form}"
      :ambiguous(kind, given) => "--{kind} {given} can be read in more than one way"
    }
  }
}

// Each change is checked against the recorded list, and not against what the others leave of it.
pub fn parse(listed: ServiceList, cuts: [Text], drops: [Text], adds: [Text]) -> Changes {
  afters = Map.of(listed.services, service => ("{service.name}", copy service.after))
  Changes {
    cuts: cuts.map(given => only_reading(:cut, given, (service, rest) => {
      if afters.has(service) { parse_cut(service, rest) } else { none }
    })),
    drops: Set.of(drops.map(given => parse_link(:drop, given, afters))),
    adds: Set.of(adds.map(given => parse_link(:add, given, afters))),
  }
}

fn parse_link(kind: Kind, given: Str, afters: Map<Text, List<Name>>) -> Link {
  only_reading(kind, given, (service, prerequisite) => {
    after = try afters.get(service)
    is_valid =
      afters.has(prerequisite) and after.any(need => need == prerequisite) == (kind is :drop)
    if is_valid { Link { service, prerequisite } } else { none }
  })
}

// Names may contain colons, so `read_sides` is tried on the two sides of each colon.
fn only_reading<T: Owned>(kind: Kind, given: Str, read_sides: fn(Str, Str) -> T?) -> T {
  var found: T? = none
  for at, byte in given.bytes {
    if byte != ':' { continue }
    reading = read_sides(given[..at], given[at + 1..]) else continue
    if found is not none { fail Problem.ambiguous(kind, given) }
    found = reading
  }

  found else fail Problem.invalid(kind, given)
}

fn parse_cut(service: Str, rest: Str) -> Cut? {
  (name, duration) = rest.cut('=')
  category = try Category.from_name(name)
  written = duration else return Cut { service, category, amount: none }
  Cut { service, category, amount: try parse_amount(written) }
}

data AmountOption is cli.Cli { amount: Duration }

// Reads a duration as the other options do. `time.parse_duration` would silently round 1.5us.
fn parse_amount(written: Str) -> Micros? {
  argument = "--amount={written}"
  option = cli.parse<AmountOption>("whylate", [argument]) catch _ { return none }
  Micros.of(option.amount.micros())
}

pub fn Changes.is_empty(self) -> Bool {
  @cuts.is_empty() and @drops.is_empty() and @adds.is_empty()
}

// The result's list may have a cycle, which is refused when it's summarized.
pub fn Changes.applied_to(self, recorded: Recording) -> Recording {
  claim if @adds.is_empty() { needs_no_more(result.list, recorded.list) }
  claim result.starts.size == recorded.starts.size
  claim every at, start in result.starts { takes_no_longer(start, recorded.starts[at]) }

  services =
    recorded.list.services.map(service => Service { ..service, after: @prerequisites_of(service) })
  Recording {
    list: ServiceList { ..recorded.list, services },
    starts: recorded.starts.map(start => with_cuts(start, @cuts)),
  }
}

fn Changes.prerequisites_of(self, service: Service) -> List<Name> {
  kept = service.after.filter(prerequisite => not @drops.has(Link {
    service: service.name,
    prerequisite,
  }))

  added = @adds.filter(link => link.service == service.name)
  kept + added.map(link => copy link.prerequisite)
}

fn with_cuts(start: Start, cuts: [Cut]) -> Start {
  claim takes_no_longer(result, start)

  var changed = start
  for cut in cuts {
    startup = changed.times.get(cut.service) else panic("each service has times")
    changed.times[cut.service] = startup.cut_by(cut.category, cut.amount)
  }

  changed
}
