#!/usr/bin/env python3
"""Checks that a server behind a script can save its state, and is gone before the next start."""
from profiling import CHECK_PROCESS, CHECK_STATE, UP, run, service

WRAPPED = service("db", ["sh", "-c", "sh server.sh; exit $?"], ready=UP)
IN_BACKGROUND = service(
    "db", ["sh", "-c", "sh server.sh & until [ -e began ]; do sleep 0.02; done; sleep 0.1"])
BROKEN_SCREEN = service("ui", ["sh", "-c", "echo no-display; exit 4"], after=["db"])

DATABASE = """
if [ -e dirty ]; then echo "unclean shutdown" >&2; exit 3; fi
trap 'sleep 0.3; rm dirty; exit 0' TERM
: > dirty
echo up
while :; do sleep 0.05; done
"""
ran = run([WRAPPED], files={"server.sh": DATABASE})
assert (ran.code, ran.errors) == (0, "") and "3 of 3 starts: db" in ran.output, ran
assert ran.seconds < 3 * 2, "the profiler waited out the two seconds"

SERVER = """
trap '{at_sigterm}' TERM
echo $$ > began
echo up
while :; do sleep 0.05; done
"""
SAVE = "sleep 0.3; : > saved; exit 0"
PRINT_AND_SAVE = "sleep 0.3; seq 1 100000 && : > saved; exit 0"

for services, at_sigterm, check, expected in [
    ([WRAPPED], SAVE, CHECK_STATE, "state-saved"),
    ([IN_BACKGROUND], SAVE, CHECK_STATE, "state-saved"),
    ([WRAPPED], PRINT_AND_SAVE, CHECK_STATE, "state-saved"),
    ([WRAPPED], "", CHECK_PROCESS, "process-gone"),
    ([WRAPPED, BROKEN_SCREEN], SAVE, CHECK_STATE, "no-display"),
]:
    files = {"server.sh": SERVER.format(at_sigterm=at_sigterm)}
    ran = run(services, "-n", "2", files=files, reset=check)
    assert (ran.code, ran.output) == (1, "") and expected in ran.errors, ran
    assert (ran.folder / "saved").exists() == bool(at_sigterm), ran
