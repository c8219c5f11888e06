#!/usr/bin/env python3
"""Checks that a service's orphans fare as they would under init. If not, a start fails."""
from profiling import python, read_report, run, service

# This waits for a helper to go, as a script with a pid file does.
WAIT = "(sleep 0.1 & echo $! > helper.pid); while kill -0 $(cat helper.pid); do sleep 0.01; done"
read_report(run([
    service("finished", ["true"]),
    service("waiter", ["sh", "-c", WAIT], after=["finished"]),
], "--timeout", "10s"))

# The daemon is in the group of an orphan that exits. Reaping that one mustn't kill its group.
DAEMONIZE = """
this = os.getpid()
if os.fork() == 0:
    os.setsid()
    if os.fork() == 0:
        while os.path.exists(f"/proc/{os.getpgrp()}"): time.sleep(0.01)
        time.sleep(0.1)
        open("survived", "w")
    while os.getppid() == this: time.sleep(0.01)
"""
read_report(run([
    service("daemon", python(DAEMONIZE)),
    service("client", ["sh", "-c", "until rm survived; do sleep 0.01; done"], after=["daemon"]),
], "--timeout", "10s"))
