// Samples the main thread of a process, from /proc.
import io
import ./breakdown { Micros }
import ./recorder { Sample, Wait }

pub type SampleError = unreadable(io.Error) | no_statistics

pub SampleError is Shown {
  fn text(self) -> LogLine {
    match self {
      :unreadable(e) => "{e}"
      :no_statistics => "the kernel gives no scheduler statistics for it"
    }
  }
}

// This also works after the process has exited, until it's reaped.
pub fn sample(pid: Int) -> Sample {
  // The state is read first. In the other order, a thread could leave a long queue and block
  // between the two reads, and that queueing would be taken for blocked time.
  stat = read(pid, "stat")
  schedstat = read(pid, "schedstat")
  parse(stat, schedstat) else fail SampleError.no_statistics
}

fn read(pid: Int, file: Str) -> List<u8> {
  io.read("/proc/{pid}/task/{pid}/{file}") catch e { fail SampleError.unreadable(e) }
}

fn parse(stat: [u8], schedstat: [u8]) -> Sample? {
  // The state follows the thread's name, which may itself have spaces and parentheses.
  (_, some(after_name)) = stat.cut_last(')') else return none
  state = try after_name.trim_start().first()
  [computing, queueing, turns, ..] = schedstat.words().list() else return none

  // A thread that has started a program has had a turn. A kernel that isn't counting says 0.
  turn_count = try turns.to_int()
  if turn_count <= 0 { return none }
  Sample {
    wait: wait_in(state),
    computing: try parse_nanoseconds(computing),
    queueing: try parse_nanoseconds(queueing),
    turns: turn_count,
  }
}

// D is any wait that a signal can't interrupt. That's usually for storage, but not always.
table wait_in(state: u8) -> Wait? {
  'R'  => none
  'D'  => :storage
  'S'  => :sleep
  else => :other
}

fn parse_nanoseconds(digits: [u8]) -> Micros? { Micros.of((try digits.to_u64()) / 1000) }
