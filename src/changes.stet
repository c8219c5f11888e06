// Changes to try on a recording. They make another recording, which is reported as any other is.
import time
import ./breakdown { Category, Micros }
import ./recording { Recording, Start }

data Cut { service: Text, category: Category, amount: Micros? }

pub type Changes { cuts: List<Cut> }

table Kind | form: LogLine {
  cut      | "SERVICE:CATEGORY or SERVICE:CATEGORY=DURATION, with a recorded service and a category of the report"
}

pub type Problem = invalid(Kind, Text) | ambiguous(Kind, Text)

pub Problem is Shown {
  fn text(self) -> LogLine {
    match self {
      :invalid(kind, given) => "--{kind} {given} isn't {kind.form}"
      :ambiguous(kind, given) => "--{kind} {given} can be read in more than one way"
    }
  }
}

pub fn parse(recorded: Recording, cuts: [Text]) -> Changes {
  services = Set.of(recorded.list.services.map(service => "{service.name}"))
  Changes {
    cuts: cuts.map(given => only_reading(:cut, given, (service, rest) => {
      if services.has(service) { parse_cut(service, rest) } else { none }
    })),
  }
}

// Names may contain colons, so `read_sides` is tried on the two sides of each colon.
fn only_reading<T: Owned>(kind: Kind, given: Str, read_sides: fn(Str, Str) -> T?) -> T {
  var found: T? = none
  for at, byte in given.bytes {
    if byte != ':' { continue }
    reading = read_sides(given[..at], given[at + 1..]) else continue
    if found is not none { fail Problem.ambiguous(kind, given) }
    found = reading
  }

  found else fail Problem.invalid(kind, given)
}

fn parse_cut(service: Str, rest: Str) -> Cut? {
  (name, duration) = rest.cut('=')
  category = try Category.from_name(name)
  written = duration else return Cut { service, category, amount: none }
  amount = try time.parse_duration(written)
  Cut { service, category, amount: try Micros.of(amount.micros()) }
}

pub fn Changes.is_empty(self) -> Bool { @cuts.is_empty() }

pub fn Changes.applied_to(self, recorded: Recording) -> Recording {
  Recording { list: recorded.list, starts: recorded.starts.map(start => with_cuts(start, @cuts)) }
}

fn with_cuts(start: Start, cuts: [Cut]) -> Start {
  var changed = start
  for cut in cuts {
    startup = changed.times.get(cut.service) else panic("each service has times")
    changed.times[cut.service] = startup.cut_by(cut.category, cut.amount)
  }

  changed
}
