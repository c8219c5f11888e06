// Reads the command line, gets starts from a live run or a recording, and prints their report.
import cli
import io
import ./changes
import ./exit_codes
import ./exits
import ./goal { Verdict }
import ./live { StartCount }
import ./plan { Plan, ServiceList }
import ./readiness { Timing }
import ./recording { Recording }
import ./report { Basis }
import ./start { Measurement }
import ./summary { Average, Summary }

// Starts a list of services, and shows what decided when their screen was ready.
data Options {
  services: cli.File,   // a JSON file that lists the services and their prerequisites
  starts: StartCount?,  // how many times to start them (3 by default)
  interval: Period?,    // the time between samples of each service (5ms by default)
  timeout: Period?,     // how long each service has to become ready (60s by default)
  save: cli.File?,      // also write a recording of the run
  replay: Bool,         // take a recording in place of SERVICES, and launch nothing
  cut: List<Text>,      // predict with less time in a category, or with none
  drop: List<Text>,     // predict without a prerequisite
  add: List<Text>,      // predict with another prerequisite
  goal: Period?,        // when the screen should be ready, in every start
  median: Bool,         // report medians over the starts, in place of means
}
  where not replay or (starts is none and interval is none and timeout is none and save is none),
    "--replay can't be used with --starts, --interval, --timeout or --save",
    replay or (cut.is_empty() and drop.is_empty() and add.is_empty()),
    "--cut, --drop and --add need --replay"

Options is cli.Cli {
  services as "SERVICES"
  starts as "-n --starts"
  interval as "--interval DURATION"
  timeout as "--timeout DURATION"
  save as "--save FILE"
  cut as "--cut SERVICE:CATEGORY[=DURATION]"
  drop as "--drop SERVICE:PREREQUISITE"
  add as "--add SERVICE:PREREQUISITE"
  goal as "--goal DURATION"
}

type Period = Duration where it > 0s, "must be more than 0s"

fn Options.start_count(self) -> StartCount { @starts else 3 }

fn Options.timing(self) -> Timing {
  Timing { interval: @interval else 5ms, timeout: @timeout else 60s }
}

fn Options.average(self) -> Average {
  if @median { :median } else { :mean }
}

fn Options.verdict(self, figures: Summary) -> Verdict? {
  @goal.map(time => goal.judge(figures, time.micros()))
}

fn Options.saves_over_list(self) -> Bool {
  file = @save else return false

  // A path that can't be looked up can't be written either, and that's reported after the run.
  io.is_same_file(file.path(), @services.path()) catch _ { false }
}

fn main() -> u8 {
  claim never uses start.measure except [live.measure_and_clean_up]
  claim never uses Exec.wait except [exits.reap]  // Any other wait could hang on a traced process.
  claim never uses summary.summarize except [run_live, replay]
  claim before Console.print(_) { summary.summarize returned _ }
  claim before report.render(shown) {
    any summary.summarize(_, _, _) returned figures { figures == shown }
  }

  options = cli.read<Options>("whylate") catch e { return cli.report(e) }
  source = io.read(options.services.path()) catch e { return refuse("{e}") }
  if options.replay { replay(source, options) } else { run_live(source, options) }
}

fn run_live(source: [u8], options: Options) -> u8 {
  // There's a report only if every start and its cleanup succeeded, and it's about those starts.
  claim before summary.summarize(summarized, times, _) {
    live.measure_and_clean_up never failed
      and (any plan.parse(_) returned parsed {
        any plan.number_services(given) returned numbered {
          given == parsed and numbered == summarized
        }
      })
      and any live.measure_starts(started, count, _) returned measurements {
        started == summarized
          and count == options.start_count()
          and measurements.map(each => each.startups) == times
      }
  }

  // The recording is of the same starts as the report.
  claim before Recording.of(list, numbered, measurements) {
    numbered.is_numbering_of(list) and any summary.summarize(summarized, times, _) returned _ {
      summarized == numbered and times == measurements.map(each => each.startups)
    }
  }

  // A run with no report saves nothing, and nor does one that would overwrite its list.
  claim before io.save(_, _, _) {
    summary.summarize returned _ and Options.saves_over_list returned false
  }

  (listed, services) = read_list(source) catch e { return refuse("{options.services}: {e}") }
  if options.saves_over_list() { return refuse("--save would overwrite the list") }

  starts = live.measure(services, options.start_count(), options.timing())
    else return exit_codes.start_failed
  figures = summary.summarize(services, starts.map(each => copy each.startups), options.average())
  has_save_failed = options.save is some(file) and not save(file, listed, services, starts)
  print_report(figures, :measurement, options, has_save_failed)
}

fn read_list(source: [u8]) -> (ServiceList, Plan) {
  listed = plan.parse(source)
  services = plan.number_services(listed)
  (listed, services)
}

// Returns false if the recording can't be saved, which it explains.
fn save(file: cli.File, listed: ServiceList, services: Plan, starts: [Measurement]) -> Bool {
  io.save(file.path(), Recording.of(listed, services, starts).encode()) catch e {
    Log.line("whylate: the recording wasn't saved: {e}")
    return false
  }

  true
}

fn replay(source: [u8], options: Options) -> u8 {
  claim never uses programs

  recorded = recording.parse(source) catch e { return refuse("{options.services}: {e}") }
  (figures, basis) = summarize_with_changes(recorded, options) catch e { return refuse("{e}") }
  for at, each in recorded.starts { each.warnings().log_again(at + 1) }
  print_report(figures, basis, options)
}

fn summarize_with_changes(recorded: Recording, options: Options) -> (Summary, Basis) {
  wanted = changes.parse(recorded.list, options.cut, options.drop, options.add)
  average = options.average()
  if wanted.is_empty() { return (recorded.summarize(average), :measurement) }
  predicted = wanted.applied_to(recorded).summarize(average)
  (predicted, :prediction(recorded.summarize(average).screen_ready_at.typical))
}

fn refuse(reason: LogLine) -> u8 { io.report(exit_codes.wrong_input, "whylate: {reason}") }

// Returns the exit code. A failed save outranks a lost report, and that outranks a missed goal.
fn print_report(
  figures: Summary,
  basis: Basis,
  options: Options,
  has_save_failed: Bool = false,
) -> u8 {
  verdict = options.verdict(figures)
  text = report.render(figures, basis, verdict)
  if has_save_failed {
    // Unlike a print, this doesn't end the program with another code if the pipe is closed.
    io.write_stdout(text) catch lost { Log.line("whylate: {lost}") }
    return exit_codes.not_written
  }

  Console.print(text.trim_end())
  if verdict?.is_met() else true { return exit_codes.success }

  // Lost output only changes the exit code by itself if that's 0.
  if Stdout.flush() is :failed(cause) {
    return io.report(exit_codes.not_written, "whylate: the report was lost: {cause}")
  }

  exit_codes.goal_missed
}
