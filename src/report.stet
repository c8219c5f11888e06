// Lays a summary out for a person to read.
import unicode
import ./breakdown { Breakdown, Micros, added_up, is_rounded }
import ./goal { Verdict }
import ./summary { ServiceSummary, Summary }

// Times are shown in tenths of a millisecond, and are rounded down, except for a goal's excesses.
const micros_per_tenth = 100
const bar_columns = 40

// What a summary is of. `measured_time` is the screen's typical time before the changes.
pub type Basis = measurement | prediction(measured_time: Micros)

pub fn render(summary: Summary, basis: Basis = :measurement, verdict: Verdict? = none) -> Text {
  verb = if basis is :measurement { "was" } else { "would be" }
  var sections: List<Text> = [
    headline(summary, verb),
    chains(summary),
    categories(summary),
    savings(summary),
    bars(summary),
  ]
  if basis is :prediction(measured) {
    sections.insert(0, prediction(summary.screen_ready_at.typical, measured))
  }

  if verdict is some(judged) { sections.push(goal_section(judged)) }
  sections.join("\n")
}

fn prediction(predicted: Micros, measured: Micros) -> Text {
  // Each is rounded first, so that the printed figures add up.
  gain = measured / micros_per_tenth - predicted / micros_per_tenth
  direction = if gain < 0 { "later" } else { "sooner" }
  "Prediction: {format_tenths(gain.abs())} ms {direction} than the measured {format_ms(measured)} ms.\n"
}

fn headline(summary: Summary, verb: Str) -> Text {
  ready_at = summary.screen_ready_at
  opening = "{summary.screen} {verb} ready after {format_ms(ready_at.typical)} ms"
  if summary.start_count() == 1 { return "{opening}.\n" }
  range = "{format_ms(ready_at.least)} to {format_ms(ready_at.most)}"
  "{opening} (the {summary.average.name} of {summary.start_count()} starts, from {range}).\n"
}

fn chains(summary: Summary) -> Text {
  var text = ""
  for chain in summary.chains {
    share = "{chain.starts} of {summary.start_count().with_noun("start", "starts")}"
    text += "Deciding chain in {share}: {chain.services.join(" -> ")}\n"
  }

  text
}

fn categories(summary: Summary) -> Text {
  headings: List<Text> = ["startup", "computing", "queueing", "storage", "sleep", "unexplained"]
  "Where the time went ({summary.average.name}, in ms)\n" + service_table(
    summary,
    headings,
    service => rounded_row(service.typical_startup).map(format_tenths),
  )
}

// The startup time and then its categories, in tenths of a millisecond.
fn rounded_row(startup: Breakdown) -> [Int; 6] {
  claim result[0] == added_up(startup) / 100
  claim result[0] == result[1] + result[2] + result[3] + result[4] + result[5]
  claim is_rounded(result[1], startup.computing, 100)
    and is_rounded(result[2], startup.queueing, 100)
    and is_rounded(result[3], startup.storage, 100)
    and is_rounded(result[4], startup.sleep, 100)
    and is_rounded(result[5], startup.unexplained, 100)

  shown = startup.divided_by(micros_per_tenth)
  [shown.total(), shown.computing, shown.queueing, shown.storage, shown.sleep, shown.unexplained]
}

fn savings(summary: Summary) -> Text {
  average = summary.average.name
  headings: List<Text> = ["on the chain", "least slack", "{average} slack", "{average} saving"]
  "Where to save (in ms; a saving is what the screen gains if that service alone takes no time)\n"
    + service_table(summary, headings, service => [
      "{service.starts_on_chain} of {summary.start_count()}",
      service.slack.map(slack => format_ms(slack.least)) else "not needed",
      service.slack.map(slack => format_ms(slack.typical)) else "not needed",
      format_ms(service.direct_saving.typical),
    ])
}

fn bars(summary: Summary) -> Text {
  end = summary.services.map(service => service.ready_at.typical).max()
    else panic("there's a screen")
  "Timeline ({summary.average.name}, in ms; # was on a reported chain)\n"
    + service_table(summary, ["ready at"], service => [
      format_ms(service.ready_at.typical),
      bar(service, end),
    ])
}

// The bar covers each column that the startup touches, on a scale from 0 to `end`.
fn bar(service: ServiceSummary, end: Micros) -> Text {
  first = bar_column(service.ready_at.typical - service.typical_startup.total(), end)
  last = bar_column(service.ready_at.typical, end)
  mark = if service.starts_on_chain > 0 { "#" } else { "-" }
  "|{mark.repeat(last - first + 1).pad_start(last + 1).pad_end(bar_columns)}|"
}

fn bar_column(time: Micros, end: Micros) -> Int { Int(i128(time) * bar_columns / (end + 1)) }

fn goal_section(verdict: Verdict) -> Text {
  share = "{verdict.starts_met} of {verdict.starts.with_noun("start", "starts")}"
  opening = "Goal of {format_ms(verdict.goal)} ms: met in {share}\n"
  if verdict.is_met() { return opening }

  var rows: List<List<Text>> = [["service", "over by"]]
  for overrun in verdict.overruns {
    rows.push([overrun.service, format_tenths(overrun.excess.ceil_div(micros_per_tenth))])
  }

  opening + unicode.format_table(rows, [:left, :right])
}

fn service_table(
  summary: Summary,
  headings: [Text],
  cells: fn(ServiceSummary) -> List<Text>,
) -> Text {
  var rows: List<List<Text>> = [["service"] + headings]
  for service in summary.services { rows.push([service.name] + cells(service)) }
  unicode.format_table(rows, [unicode.Align.left] + List.filled(headings.size, unicode.Align.right))
}

fn format_ms(time: Micros) -> Text { format_tenths(time / micros_per_tenth) }

fn format_tenths(tenths: Int) -> Text { "{tenths / 10}.{tenths % 10}" }
