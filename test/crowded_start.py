#!/usr/bin/env python3
"""Checks the chain when its services become ready while hundreds of others are being launched."""
from profiling import read_report, run, service

report = read_report(run([
    service("quick", ["true"]),
    service("slow", ["sleep", "0.2"]),
    *(service(f"other-{number}", ["sleep", "0.1"]) for number in range(500)),
    service("tardy", ["true"]),
    service("screen", ["true"], after=["quick", "slow"]),
], "--starts", "2"))

assert report.chains == [["slow", "screen"]]
assert report.savings["quick"] == 0

# It's 200 ms on an idle machine.
assert report.savings["slow"] >= 50

# On a fast machine the launches are over before the slow service is ready, but this still tells.
assert report.times["quick"].startup < report.times["tardy"].startup / 2
