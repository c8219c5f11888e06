#!/usr/bin/env python3
"""Checks that a process that traces itself is stopped like any other that doesn't respond."""
from profiling import python, run, service

UP = {"prints": "UP"}
TRACE = """
import ctypes
print(os.getpid(), file=open("began", "w"), flush=True)
ctypes.CDLL(None).ptrace(0, 0, 0, 0)
"""
CHECK = """
[ -e began ] || exit 0
if kill -0 "$(cat began)" 2>/dev/null; then echo ui-alive; else echo ui-gone; fi
exit 1
"""

ui = service("ui", python(TRACE + "print('UP', flush=True); time.sleep(15)"), ready=UP)
ran = run([ui], "-n", "2", reset=["sh", "-c", CHECK])
assert (ran.code, ran.output) == (1, "") and "ui-gone" in ran.errors, ran

ui = service("ui", python(TRACE + "os.system('true'); time.sleep(15)"), ready=UP)
ran = run([ui], "-n", "1", "--timeout", "1s")
assert (ran.code, ran.output, ran.errors) == (1, "", "whylate: ui wasn't ready within 1s\n"), ran
