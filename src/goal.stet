// Compares the starts with a time that the screen should be ready by.
import ./breakdown { Breakdown, Micros }
import ./plan { Plan }
import ./summary { Summary, path_length }

// `overruns` is in the order of the summary's services.
pub data Verdict { goal: Micros, starts: Size, starts_met: Size, overruns: List<Overrun> }

// `excess` is the most that any path through the service exceeds the goal in any start.
pub data Overrun { service: Text, excess: Micros }

pub fn judge(figures: Summary, goal: Micros) -> Verdict {
  claim result.is_met() == every time in figures.screen_times { time <= goal }

  claim every row in figures.services {
    if row.longest_path is some(length) and length > goal {
      any overrun in result.overruns {
        overrun.service == row.name and overrun.excess == length - goal
      }
    }
  }

  Verdict {
    goal,
    starts: figures.start_count(),
    starts_met: figures.screen_times.count(time => time <= goal),
    overruns: figures.services.filter_map(row => {
      length = try row.longest_path
      if length > goal { Overrun { service: row.name, excess: length - goal } } else { none }
    }),
  }
}

pub fn Verdict.is_met(self) -> Bool { @starts_met == @starts }

// If a path misses the goal in any start, each of its services has an overrun of at least that
// much.
pub proof fn no_late_path_is_missed(
  figures: Summary,
  listed: Plan,
  starts: [List<Breakdown>],
  goal: Micros,
  start: Size,
  path: List<Size>,
  service: Size,
) {
  require figures.limits_paths_of(listed, starts)  // `summarize` claims this.
  require start < starts.size, listed.prerequisites.is_path(path), path.has(service)
  require path_length(path, starts[start]) > goal
  claim any overrun in judge(figures, goal).overruns {
    overrun.service == listed.services[service].name
      and overrun.excess >= path_length(path, starts[start]) - goal
  }
}
