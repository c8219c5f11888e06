#!/usr/bin/env python3
"""Checks what's said of real services that end before they're ready."""
from profiling import run, service

ran = run([service("ui", ["true"], ready="notify")], "-n", "1")
assert (ran.code, ran.output) == (1, ""), ran
assert ran.errors == "whylate: ui exited with code 0 before it was ready\n", ran

ran = run([
    service("db", ["sh", "-c", "kill -KILL $$"]),
    service("ui", ["true"], after=["db"]),
], "-n", "1")
assert (ran.code, ran.output) == (1, ""), ran
assert ran.errors == "whylate: db was killed by signal 9 before it was ready\n", ran
