// Compares the starts with a time that the screen should be ready by.
import ./breakdown { Micros }
import ./summary { Summary }

// `overruns` is in the order of the summary's services.
pub data Verdict { goal: Micros, starts: Size, starts_met: Size, overruns: List<Overrun> }

// `excess` is the most that any path through the service exceeds the goal in any start.
pub data Overrun { service: Text, excess: Micros }

pub fn judge(figures: Summary, goal: Micros) -> Verdict {
  Verdict {
    goal,
    starts: figures.starts,
    starts_met: figures.screen_times.count(time => time <= goal),
    overruns: figures.services.filter_map(row => {
      length = try row.longest_path
      if length > goal { Overrun { service: row.name, excess: length - goal } } else { none }
    }),
  }
}

pub fn Verdict.is_met(self) -> Bool { @starts_met == @starts }
