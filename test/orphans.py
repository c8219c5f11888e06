#!/usr/bin/env python3
"""Checks that a service's orphans fare as they would under init. If not, a start fails."""
from profiling import profile, service

# This waits for a helper to go, as a script with a pid file does.
WAIT = "(sleep 0.1 & echo $! > helper.pid); while kill -0 $(cat helper.pid); do sleep 0.01; done"
profile("waiter", [
    service("finished", ["true"]),
    service("waiter", ["sh", "-c", WAIT], after=["finished"]),
], "--timeout", "10s")
