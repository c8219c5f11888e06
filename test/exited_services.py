#!/usr/bin/env python3
"""Checks that other services see a service gone once its own process has exited."""
from itertools import product
from profiling import UP, check_cases, run, service

SPLASH = """
trap 'exit 0' TERM
echo $$ > splash.pid
echo up
for i in $(seq 100); do sleep 0.05; done
"""
STOP_SPLASH = """
p=$(cat splash.pid)
kill $p
for i in $(seq 20); do
  kill -0 $p 2>/dev/null || { echo splash-gone; exit 1; }
  sleep 0.1
done
echo splash-alive
exit 1
"""
CHECK_MOUNT = """
if kill -0 "$(cat mount.pid)" 2>/dev/null; then echo mount-alive; else echo mount-gone; fi
exit 1
"""
for name, script, ready, check in [
    ("splash", SPLASH, UP, STOP_SPLASH),
    ("mount", "echo $$ > mount.pid", "exit", CHECK_MOUNT),
]:
    ran = run([
        service(name, ["sh", "-c", script], ready=ready),
        service("ui", ["sh", "-c", check], after=[name]),
    ], "-n", "1")
    assert (ran.code, ran.output) == (1, "") and f"{name}-gone" in ran.errors, ran

# The same goes for any service, whenever and however it ends, and whatever it leaves running.
NOTIFY = "systemd-notify --no-block --ready"
AWAIT_UI = "until [ -e launched ]; do sleep 0.01; done"
LIVES = [
    (UP, "echo up"),
    (UP, f"echo up; {AWAIT_UI}"),
    ("notify", NOTIFY),
    ("notify", f"{NOTIFY}; {AWAIT_UI}"),
]
ENDINGS = ["exit 0", "exit 3", "kill -KILL $$"]
LEFTOVERS = ["", "sleep 60 &", "setsid sleep 60 &"]

AWAIT_EXIT = """
: > launched
for i in $(seq 200); do kill -0 $(cat pid) || exit 0; sleep 0.01; done
exit 1
"""
WARNING = "whylate: warning: early failed after it was ready\n"


def find_harm(ready, life, ending, leftover):
    check = "! kill -0 $(cat pid)" if ready == "exit" else AWAIT_EXIT
    ran = run([
        service("early", ["sh", "-c", f"echo $$ > pid; {leftover} {life}; {ending}"], ready=ready),
        service("ui", ["sh", "-c", check], after=["early"]),
    ], "-n", "1", "--interval", "1h")
    if (ran.code, ran.errors) != (0, "" if ending == "exit 0" else WARNING):
        return f"the profiler exited with {ran.code}: {ran.errors!r}"


cases = [(*life, ending, left) for life, ending, left in product(LIVES, ENDINGS, LEFTOVERS)]
cases += [("exit", "true", "exit 0", left) for left in LEFTOVERS]
check_cases(find_harm, cases)
