#!/usr/bin/env python3
"""Profiles 500 real services, in 20 layers that each need all of the layer before."""
from decimal import Decimal
from profiling import read_report, run, service

services, previous = [], []
for layer in range(20):
    names = [f"s{layer}-{number}" for number in range(25)]
    services += [service(name, ["sleep", "0.05"], after=previous) for name in names]
    previous = names

report = read_report(run(services, "--starts", "1", screen=previous[0]))

[chain] = report.chains
assert [name.split("-")[0] for name in chain] == [f"s{layer}" for layer in range(20)]
assert all(times.startup >= 50 for times in report.times.values())

# Each printed startup is rounded down to a tenth of a millisecond.
rounded_off = report.screen_ms - sum(report.times[name].startup for name in chain)
assert 0 <= rounded_off < Decimal("0.1") * len(chain)
