// Why a service never became ready, and how that's put to the user.
import io
import sockets
import system
import ./exits { Ending }
import ./threads

// `last_words` is the end of the service's output.
pub data NotReady { service: Text, reason: Reason, last_words: Text = "" }

pub type Reason =
  | not_a_program
  | not_launched(system.FsError)
  | no_socket(sockets.SocketError)
  | not_sampled(threads.SampleError)
  | ended(Ending)
  | timed_out(Duration)
  | interrupted

pub Reason is Shown {
  fn text(self) -> LogLine {
    match self {
      :not_a_program => "couldn't be launched: its command isn't a program"
      :not_launched(cause) => "couldn't be launched: {cause}"
      :no_socket(cause) => "couldn't be given a socket to notify: {cause}"
      :not_sampled(cause) => "couldn't be sampled: {cause}"
      :ended(:exited(code)) => "exited with code {code} before it was ready"
      :ended(:killed(signal)) => "was killed by signal {signal} before it was ready"
      :timed_out(limit) => "wasn't ready within {limit}"
      :interrupted => "was interrupted"
    }
  }
}

pub fn NotReady.explain(self) {
  Log.line("whylate: {@service} {@reason}")
  if not @last_words.is_empty() { io.print_error("Its output ended with:\n{@last_words}") }
}
