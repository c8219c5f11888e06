# Notes

## Open questions about the spec
- **How does a service announce readiness?** The spec doesn't say. Each service chooses one of
  three ways: systemd's `READY=1` message, a text that it prints, or a successful exit.
- **What is a "direct saving"?** It's taken to be how much earlier the screen would be ready if one
  service took no time and all the others took as long as they did. Processor or disk time that
  this would free for the others is indirect, and is never credited.
- **Is a service's startup counted from its launch?** It's counted from the moment that its last
  prerequisite was ready, so that a chain's startups add up to the screen's time. The profiler's
  own delay in launching it is unexplained time.

## Rules that must always hold
1. A service's computing, queueing, storage, sleep and unexplained time add up exactly to its
   startup time, and none is negative. That holds for means and rounded figures too.
2. The reported chain follows real prerequisites, from a service that has none through to the
   screen's ready signal, and each link is a prerequisite that was ready last.
3. Speeding up a service outside every deciding chain is never credited with a direct saving.
4. A service that runs late by no more than its slack doesn't delay the screen.
5. No service is launched before all of its prerequisites are ready.
6. A start in which a service never became ready is never reported as a measurement.
7. Nothing that a start launched is still running when the next begins, or when the profiler exits.
