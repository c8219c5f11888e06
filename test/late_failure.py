#!/usr/bin/env python3
"""Checks the warning for a real screen that crashes just after it seemed ready."""
from profiling import run, service

FILES = {
    "ui.sh": ": > began\necho 'bind: Address already in use' >&2\nsleep 0.01\nexit 1\n",
    "check.sh": "if [ -e began ]; then echo second-start; exit 1; fi\n",
}
ui = service("ui", ["sh", "ui.sh"], ready={"prints": "ready"})
ran = run([ui], "-n", "2", files=FILES, reset=["sh", "check.sh"])
assert (ran.code, ran.output) == (1, "") and "second-start" in ran.errors, ran
assert ran.errors.startswith("whylate: warning: ui failed after it was ready\n"), ran
