# Notes

## Open questions about the spec
None.

## Rules that must always hold
1. A service's computing, queueing, storage, sleep and unexplained time add up exactly to its
   startup time, and none is negative. That holds for means, medians and rounded figures too.
2. The reported chain follows real prerequisites, from a service that has none through to the
   screen's ready signal, and each link is a prerequisite that was ready last.
3. Speeding up a service outside every deciding chain is never credited with a direct saving.
4. One service running late by no more than its slack in a start doesn't delay that start's screen.
5. No service is launched before all of its prerequisites are ready.
6. A start in which a service never became ready is never reported as a measurement.
7. Nothing that a start launched is still running when the next begins, or when the profiler exits.
   That holds even if it ignores SIGTERM. But if the profiler gets a signal that it can't catch, only
   the services' own processes die with it, and not those that have changed their user. Those signals
   are SIGKILL, SIGABRT, SIGBUS, SIGFPE, SIGILL, SIGSEGV, SIGSTKFLT, SIGSYS, SIGTRAP, 32 and 33.
8. No process that a start launched is killed by the cleanup without first getting SIGTERM and time
   to stop. But rule 7 wins for processes that keep starting others: an orphan that turns up over
   four seconds after the services' groups were stopped is killed with no SIGTERM.
9. A start in which the profiler was held up for over half a second is never reported without the
   warning.
10. A replay prints exactly the report that the saved run did, and the same warnings. A recording
    doesn't keep `--median`, so that takes giving it to both or to neither.
11. Apart from its label, a prediction is exactly the report of a recording edited by hand to have
    those changes. Cuts and drops never make the screen later.
12. A service is missing from the goal's table only if every path through it meets the goal in every
    start.
13. With `--median`, the screen's time and each service's startup are times that some start really
    had. With two or more starts, neither changes if its slowest value gets slower still.
14. `--median` never changes a chain, a goal's verdict, a warning, the exit code or what's saved.
15. No service waits longer, or fails, because the profiler keeps one that has exited looking alive.
    An unrelated process that's later given its pid is never signalled.
16. A service that announced within its timeout is never said to have timed out.
17. Every cleanup ends, and a service's own process is never killed by it without SIGTERM and time to
    stop.

## Other rules
- A service announces readiness in one of three ways: systemd's `READY=1` message, a text that it
  prints, or a successful exit.
- Any local process may announce for a service, until 100 ms after the service's own process has
  exited, even with an error.
- A direct saving is how much earlier the screen would be ready if one service took no time and all
  the others took as long as they did. Processor or disk time that this would free is never credited.
- A startup is counted from the moment that the service's last prerequisite was ready. The
  profiler's delay in launching it is unexplained time.
- A start lasts until every service is ready, including those that the screen doesn't need. Their
  slack is shown as "not needed".
- When prerequisites tie, the chain takes the one that's listed first in `after`. The other has no
  slack, and neither saves anything alone.
- Chains, slack and savings are worked out for each start, and then averaged, by the mean or with
  `--median` by the median. Of two middle values, that's the lower. Times are rounded down to 0.1 ms,
  and a category may be rounded up instead so that its row adds up.
- If a service's category medians don't add up to its median startup, they move toward their times
  in the first start that had that startup, and never past them, until they do. Unexplained time
  moves first, then sleep, storage, queueing and computing.
- With `--median`, rows go in order of median ready time, in the goal's table too.
- A ready signal is timed when the profiler receives it. Services that are released together are
  launched one after another, in about a millisecond each. Ready signals are received between
  launches, but sampling waits until the launches that are due are over.
- If the profiler goes over two intervals without a sample, blocked time in the excess is
  unexplained, unless the thread is known to have stayed in one wait.
- When a timeout is up, or the 100 ms after an exit, all that has arrived is still read. So an
  announcement that was late counts too, if it came during a hold-up. Time for which the machine is
  suspended doesn't count toward a timeout at all. A hold-up during `reset` gets no warning.
- The first service or `reset` that fails ends the run with no report, and the last 2 KB of its
  output are shown. Output is otherwise dropped.
- A pause during the 100 ms after the last ready signal changes no time, so it gets no hold-up
  warning. A service that has failed by the end of that pause gets its own.
- A service's own process is reaped as soon as it exits, so an `"exit"` service is gone before
  anything that follows it is launched. What's left in its group runs on until the cleanup.
- A service's orphans become the profiler's children, and each is reaped as soon as it exits.
- However a start ends, all the services' process groups get SIGTERM together. A process that had it
  gets SIGKILL two seconds later, even if its service has exited. The profiler goes on as soon as
  the groups are empty.
- A service's own process that's in none of those groups gets a SIGTERM of its own at the same time.
  The rest of the group that it joined count as daemons. One that leaves while it's being stopped may
  have just missed its SIGTERM, so if it outlasts its two seconds, it gets its own and two more.
- Then come the orphans that are left: daemons outside those groups, and processes that began after
  the SIGTERM. Each gets SIGTERM along with its descendants, and two seconds of its own.
- A paused process gets SIGCONT after its SIGTERM. Output is read until the cleanup is over. If the
  profiler is paused meanwhile, at most half a second of that counts toward the two seconds.
- The profiler is the tracer of a child that calls `ptrace(PTRACE_TRACEME)`, and never resumes it. So
  that process stops at its next signal, even SIGTERM, and is killed when its two seconds are up.
- `reset`'s group is stopped in the same way before the services are launched. It may leave a daemon
  outside that group, or a process that began after the SIGTERM, running until that start ends.
- A start that's held up gets its warning even if it fails. A suspended machine counts as a hold-up,
  and so do services that keep the profiler off the processors.
- A signal that would end the profiler first stops the services in that way, and leaves no report.
  A second Ctrl-C doesn't cut that short. A signal that was ignored at startup stays ignored.
- The notify socket refuses file descriptors. On a kernel that enforces that, `systemd-notify`
  delivers its message but then exits with an error, unless it has `--no-block`. Stet has no way to
  accept them on a datagram socket.
- A recording keeps the services in the list's order, and `failed` in the order of the warnings. A
  replay gives a warning for each entry there, and then the start's hold-up. So does a prediction.
- `--save` writes FILE before the report is printed, so a run whose report is lost is still saved.
- Saving over the list is refused under any of its names, including a link.
- A run that measured over 10^12 microseconds in one category can't be recorded. That's a failed write.
- A cut may be of 0s, but not negative. A change that alters nothing still gets the prediction's label.
- A drop removes every mention of that prerequisite. Adding a service to its own `after` is a valid
  reading, which is then refused as a cycle.
- The goal is printed rounded down, like other times. If the report can't be written, the exit code
  says that, and not that the goal was missed.
