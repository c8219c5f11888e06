"""Runs the built profiler for the scripts in this folder, and reads its report."""
import json
import os
import subprocess
import sys
from collections import namedtuple
from decimal import Decimal

Times = namedtuple("Times", "startup computing queueing storage sleep unexplained")
Report = namedtuple("Report", "screen_ms chains times savings")


def service(name, command, after=(), ready="exit"):
    return {"name": name, "command": command, "after": after, "ready": ready}


def python(code):
    return [sys.executable, "-S", "-c", "import os, time\n" + code]


def profile(screen, services, *options):
    with open("services.json", "w") as file:
        json.dump({"screen": screen, "services": services}, file)
    text = subprocess.check_output([os.environ["PROGRAM"], "services.json", *options], text=True)
    print(text[:4000])

    headline, chains, time_table, saving_table, _ = text.split("\n\n")
    times = {row[0]: Times(*map(Decimal, row[1:])) for row in rows(time_table)}
    assert len(times) == len(services)
    for name, (startup, *categories) in times.items():
        assert startup == sum(categories), name

    return Report(
        screen_ms=Decimal(headline.split()[4]),
        chains=[line.split(": ")[1].split(" -> ") for line in chains.splitlines()],
        times=times,
        savings={row[0]: Decimal(row[-1]) for row in rows(saving_table)},
    )


def rows(table):
    return [line.split() for line in table.splitlines()[2:]]
