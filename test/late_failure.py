#!/usr/bin/env python3
"""Checks the warning for a real screen that crashes just after it seemed ready."""
from profiling import CHECK_BEGAN, run, service

CRASH = ": > began; echo 'bind: Address already in use' >&2; sleep 0.01; exit 1"
ui = service("ui", ["sh", "-c", CRASH], ready={"prints": "ready"})
ran = run([ui], "-n", "2", reset=CHECK_BEGAN)
assert (ran.code, ran.output) == (1, "") and "second-start" in ran.errors, ran
assert ran.errors.startswith("whylate: warning: ui failed after it was ready\n"), ran
