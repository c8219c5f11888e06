#!/usr/bin/env python3
"""Pauses the real profiler, and checks its warning."""
from profiling import CHECK_BEGAN, run, service

WARNING = ("whylate: warning: the profiler was held up during start 1,"
           " so that start's times and chain may be wrong\n")

ran = run([
    service("pauser", ["sh", "-c", "sleep 0.15; kill -STOP $PPID; sleep 1.5; kill -CONT $PPID"]),
    service("slow", ["sleep", "0.6"]),
    service("quick", ["sleep", "0.3"]),
    service("ui", ["true"], after=["slow", "quick"]),
], "-n", "1")
assert (ran.code, ran.errors) == (0, WARNING) and ran.output.startswith("ui was ready"), ran

# The warning comes before the next reset, which here ends the run.
PAUSE = ": > began; sleep 0.1; kill -STOP $PPID; sleep 1; kill -CONT $PPID; sleep 0.2"
for options in [[], ["--interval", "5s"]]:
    services = [service("ui", ["sh", "-c", PAUSE])]
    ran = run(services, "-n", "2", *options, reset=CHECK_BEGAN)
    assert (ran.code, ran.output) == (1, ""), ran
    assert ran.errors.startswith(WARNING + "whylate: reset exited"), ran

# A profiler that's busy with launches and samples isn't held up.
ran = run([service(f"s{number}", ["sleep", "1"]) for number in range(900)], "-n", "1")
assert (ran.code, ran.errors) == (0, ""), ran.errors
