#!/usr/bin/env python3
"""Checks that other services see a service gone once its own process has exited."""
from profiling import run, service

UP = {"prints": "UP"}

SPLASH = """
trap 'exit 0' TERM
echo $$ > splash.pid
echo UP
for i in $(seq 100); do sleep 0.05; done
"""
STOP_SPLASH = """
p=$(cat splash.pid)
kill $p
for i in $(seq 20); do
  kill -0 $p 2>/dev/null || { echo splash-gone; exit 1; }
  sleep 0.1
done
echo splash-alive
exit 1
"""
CHECK_MOUNT = """
if kill -0 "$(cat mount.pid)" 2>/dev/null; then echo mount-alive; else echo mount-gone; fi
exit 1
"""
for name, script, ready, check in [
    ("splash", SPLASH, UP, STOP_SPLASH),
    ("mount", "echo $$ > mount.pid", "exit", CHECK_MOUNT),
]:
    ran = run([
        service(name, ["sh", "-c", script], ready=ready),
        service("ui", ["sh", "-c", check], after=[name]),
    ], "-n", "1")
    assert (ran.code, ran.output) == (1, "") and f"{name}-gone" in ran.errors, ran
