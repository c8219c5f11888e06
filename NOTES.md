# Notes

## Open questions about the spec
None.

## Rules that must always hold
1. A service's computing, queueing, storage, sleep and unexplained time add up exactly to its
   startup time, and none is negative. That holds for means, medians and rounded figures too.
2. The reported chain follows real prerequisites, from a service that has none through to the
   screen's ready signal, and each link is a prerequisite that was ready last.
3. Speeding up a service outside every deciding chain is never credited with a direct saving.
4. One service running late by no more than its slack in a start doesn't delay that start's screen.
5. No service is launched before all of its prerequisites are ready.
6. A start in which a service never became ready is never reported as a measurement.
7. A service that announced within its timeout is never said to have timed out.
8. A start in which the profiler was held up for over half a second is never reported without the
   warning.
9. No service waits longer, or fails, because the profiler keeps one that has exited looking alive.
   An unrelated process that's later given its pid is never signalled.
10. Every cleanup ends, and nothing that a start launched is still running when the next begins, or
    when the profiler exits. That holds even if it ignores SIGTERM. But if the profiler gets a signal
    that it can't catch, only the services' own processes die with it, and not those that have
    changed their user. Those signals are SIGKILL, SIGABRT, SIGBUS, SIGFPE, SIGILL, SIGSEGV,
    SIGSTKFLT, SIGSYS, SIGTRAP, 32 and 33.
11. The cleanup kills no process that a start launched, a service's own or any other, without first
    giving it SIGTERM and time to stop. But rule 10 wins for processes that keep starting others: an
    orphan that turns up over four seconds after the services' groups were stopped is killed with no
    SIGTERM. There's also a known limit: a service that keeps leaving its process group and coming
    back could miss its SIGTERM, or get two.
12. A replay prints exactly the report that the saved run did, and the same warnings, provided that
    `--median` is given to both or to neither.
13. Apart from its label, a prediction is exactly the report of a recording edited by hand to have
    those changes. Cuts and drops never make the screen later.
14. A service is missing from the goal's table only if every path through it meets the goal in every
    start.
15. With `--median`, the screen's time and each service's startup are times that some start really
    had. With two or more starts, neither changes if its slowest value gets slower still. The option
    never changes a chain, a goal's verdict, a warning, the exit code or what's saved.

## Other rules
These add to what SPEC.md and README.md say.

### Launching and measuring
- A start lasts until every service is ready, including those that the screen doesn't need.
- Services that are released together are launched in about a millisecond each. Ready signals are
  received between launches, but sampling waits until the launches that are due are over.
- If the profiler goes over two intervals without a sample, blocked time in the excess is
  unexplained, unless the thread is known to have stayed in one wait.
- Any local process may announce for a service. The 100 ms that it has after the service's own process
  exits apply even after an error.
- The notify socket refuses file descriptors, since Stet has no way to accept them on a datagram
  socket. On a kernel that enforces that, `systemd-notify` without `--no-block` delivers its message
  but then exits with an error.
- The first service or `reset` that fails ends the run, and the last 2 KB of its output are shown.
  Output is otherwise dropped.
- A service's own process is reaped as soon as it exits, and so are its orphans, which become the
  profiler's children. So an `"exit"` service is gone before anything that follows it is launched.
  What's left in its group runs on until the cleanup.

### Hold-ups and timeouts
- A start that's held up gets its warning even if it fails. Services that keep the profiler off the
  processors count as a hold-up. So does a suspended machine, though none of that time counts toward
  a timeout.
- A pause during `reset`, or during the 100 ms after the last ready signal, changes no time and gets
  no hold-up warning. A service that has failed by the end of the latter still gets its own.
- When a timeout is up, or the 100 ms after an exit, all that has arrived is still read. So an
  announcement that was late counts too, if it came during a hold-up.

### The cleanup
- All the services' groups get SIGTERM together, even those whose service has exited, and the
  profiler goes on as soon as they're empty. The orphans that are left come next: daemons outside
  those groups, and processes that began after the SIGTERM. Each gets SIGTERM along with its
  descendants, and two seconds of its own.
- A service's own process that's in none of those groups gets its SIGTERM when they do, and the rest
  of the group that it joined count as daemons. One that leaves while it's being stopped may have
  just missed its SIGTERM, so if it outlasts its two seconds, it gets its own and two more.
- A process can use its two seconds: its output is read until the cleanup is over, it gets SIGCONT
  after its SIGTERM if it's paused, and at most half a second of a pause of the profiler counts. The
  exception is a child that calls `ptrace(PTRACE_TRACEME)`. The profiler is its tracer and never
  resumes it, so it stops at its next signal, even SIGTERM, and is killed when its time is up.
- `reset`'s group is stopped in the same way before the services are launched. It may leave a daemon
  outside that group, or a process that began after the SIGTERM, running until that start ends.
- A signal that would end the profiler leaves no report, and a second Ctrl-C doesn't cut its cleanup
  short. A signal that was ignored at startup stays ignored.

### The report
- Chains, slack and savings are worked out for each start, and then averaged.
- When prerequisites tie, the chain takes the one that's listed first in `after`. The other has no
  slack, and neither saves anything alone.
- Times are rounded down to 0.1 ms, and so is the goal. A category may be rounded up instead, so that
  its row adds up.
- With `--median`, rows go in order of median ready time, in the goal's table too. Category medians
  that don't add up move toward the first start that had the median startup. Unexplained time moves
  first, then sleep, storage, queueing and computing.
- If the report can't be written, the exit code says that, and not that the goal was missed.

### Recordings and changes
- A recording keeps the services in the list's order, and `failed` in the order of the warnings. A
  replay gives a warning for each entry there, and then the start's hold-up. So does a prediction.
- `--save` writes FILE before the report is printed, so a run whose report is lost is still saved.
- Saving over the list is refused under any of its names, including a link.
- A run that measured over 10^12 microseconds in one category can't be recorded. That's a failed write.
- A cut may be of 0s, but not negative. A change that alters nothing still gets the prediction's label.
- A drop removes every mention of that prerequisite. Adding a service to its own `after` is a valid
  reading, which is then refused as a cycle.
