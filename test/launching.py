#!/usr/bin/env python3
"""Checks how real services are launched and heard. A start fails if any of these goes wrong."""
import os
from profiling import UP, python, read_report, run, service

# A service leads its own group, and can't tell the profiler's own supervisor that it's ready.
APART = """
assert os.getpgrp() == os.getpid()
assert "NOTIFY_SOCKET" not in os.environ
"""
os.environ["NOTIFY_SOCKET"] = "@supervisor"
read_report(run([service("apart", python(APART))], "--starts", "1"))

# This pauses the profiler until it has exited, so the exit is seen several reads before the marker.
HASTY = """
import fcntl, signal
profiler, this = os.getppid(), os.getpid()
fcntl.fcntl(1, fcntl.F_SETPIPE_SZ, 1 << 19)
if os.fork() == 0:
    while os.getppid() == this: time.sleep(0.01)
    os.kill(profiler, signal.SIGCONT)
else:
    os.kill(profiler, signal.SIGSTOP)
    os.write(1, b"x" * 400_000 + b"up")
"""
read_report(run([service("hasty", python(HASTY), ready=UP)], "--starts", "1"))
