# Notes

## Open questions about the spec
- **How does a service announce readiness?** The spec doesn't say. Each service chooses one of
  three ways: systemd's `READY=1` message, a text that it prints, or a successful exit.
- **What is a "direct saving"?** It's taken to be how much earlier the screen would be ready if one
  service took no time and all the others took as long as they did. Processor or disk time that
  this would free for the others is indirect, and is never credited.
- **Is a service's startup counted from its launch?** It's counted from the moment that its last
  prerequisite was ready, so that a chain's startups add up to the screen's time. The profiler's
  own delay in launching it is unexplained time. So a quick service that's launched behind hundreds
  of others can decide the chain, and its saving then includes that delay. Counting from the launch
  would avoid that, but the report would no longer be of the start that happened.
- **Should a start count if the profiler was paused or held up?** Today it does. After Ctrl-Z, all
  the signals that came meanwhile get nearly the same time, so the chain may be wrong. The pause
  shows as unexplained time. The alternative is to warn, or to repeat that start.
- **Who may announce for a service?** Today any local process can send to its notify socket, and an
  announcement counts until 100 ms after the service's own process has exited, even with an error.
  So a daemon that forks and announces later than that fails the start. The alternatives are to
  check the sender, and to wait for the timeout after an exit with 0.
- **Should the rest of a service's process group get time to stop?** Today it doesn't, so a server
  that a script started without `exec` can be killed before it has saved its state. Waiting for it
  could add two seconds between starts.
- **May `reset` leave a daemon running?** Today one that has left its process group runs until the
  end of that start, which suits a remount but could skew the times. It could be stopped first.
- **Must rule 7 hold for the signals that Stet can't catch?** Today it doesn't. SIGABRT, SIGBUS,
  SIGFPE, SIGILL, SIGSEGV, SIGSTKFLT, SIGSYS, SIGTRAP and signals 32 and 33 act as SIGKILL does.
  Covering them would take a second process that supervises the profiler.

## Rules that must always hold
1. A service's computing, queueing, storage, sleep and unexplained time add up exactly to its
   startup time, and none is negative. That holds for means and rounded figures too.
2. The reported chain follows real prerequisites, from a service that has none through to the
   screen's ready signal, and each link is a prerequisite that was ready last.
3. Speeding up a service outside every deciding chain is never credited with a direct saving.
4. One service running late by no more than its slack in a start doesn't delay that start's screen.
5. No service is launched before all of its prerequisites are ready.
6. A start in which a service never became ready is never reported as a measurement.
7. Nothing that a start launched is still running when the next begins, or when the profiler exits.
   If the profiler gets SIGKILL, only the services' own processes die with it, and not those that
   have changed their user.

## Other rules
- A start lasts until every service is ready, including those that the screen doesn't need. Their
  slack is shown as "not needed".
- When prerequisites tie, the chain takes the one that's listed first in `after`. The other has no
  slack, and neither saves anything alone.
- Chains, slack and savings are worked out for each start, and then averaged. Times are rounded down
  to 0.1 ms, and a category may be rounded up instead so that its row adds up.
- A ready signal is timed when the profiler receives it. Services that are released together are
  launched one after another, in about a millisecond each. Ready signals are received between
  launches, but sampling waits until the launches that are due are over.
- If the profiler goes over two intervals without a sample, blocked time in the excess is
  unexplained, unless the thread is known to have stayed in one wait.
- The first service or `reset` that fails ends the run with no report, and the last 2 KB of its
  output are shown. Output is otherwise dropped.
- A service that fails after it was ready, and before the start is over, gets a warning. The start
  still counts.
- A service's orphans become the profiler's children, and each is reaped as soon as it exits.
- After a start, all services get SIGTERM together, and SIGKILL two seconds later. The rest of a
  service's process group is killed as soon as the service has exited.
- A signal that would end the profiler first stops the services in that way, and leaves no report.
  A second Ctrl-C doesn't cut that short. A signal that was ignored at startup stays ignored.
- The notify socket refuses file descriptors. On a kernel that enforces that, `systemd-notify`
  delivers its message but then exits with an error, unless it has `--no-block`. Stet has no way to
  accept them on a datagram socket.
