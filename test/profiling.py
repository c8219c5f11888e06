"""Runs the built profiler for the scripts in this folder, and reads its report."""
import json
import os
import subprocess
import sys
import tempfile
import time
from collections import namedtuple
from decimal import Decimal
from pathlib import Path

Times = namedtuple("Times", "startup computing queueing storage sleep unexplained")
Report = namedtuple("Report", "screen_ms chains times savings")
Run = namedtuple("Run", "code output errors seconds folder")


def service(name, command, after=(), ready="exit"):
    return {"name": name, "command": command, "after": after, "ready": ready}


def python(code):
    return [sys.executable, "-S", "-c", "import os, time\n" + code]


def run(services, *options, files={}, reset=None):
    """Runs the profiler in a new folder that has these files. The last service is the screen."""
    folder = Path(tempfile.mkdtemp(dir="."))
    listed = {"screen": services[-1]["name"], "services": services, "reset": reset}
    for name, text in {**files, "services.json": json.dumps(listed)}.items():
        (folder / name).write_text(text)
    command = [os.environ["PROGRAM"], "services.json", *options]
    began_at = time.monotonic()
    ended = subprocess.run(command, cwd=folder, capture_output=True, text=True, timeout=120)
    return Run(ended.returncode, ended.stdout, ended.stderr, time.monotonic() - began_at, folder)


def profile(screen, services, *options):
    with open("services.json", "w") as file:
        json.dump({"screen": screen, "services": services}, file)
    text = subprocess.check_output([os.environ["PROGRAM"], "services.json", *options], text=True)
    print(text[:4000])

    headline, chains, time_table, saving_table, _ = text.split("\n\n")
    times = {row[0]: Times(*map(Decimal, row[1:])) for row in rows(time_table)}
    assert len(times) == len(services)
    for name, (startup, *categories) in times.items():
        assert startup == sum(categories), name

    return Report(
        screen_ms=Decimal(headline.split()[4]),
        chains=[line.split(": ")[1].split(" -> ") for line in chains.splitlines()],
        times=times,
        savings={row[0]: Decimal(row[-1]) for row in rows(saving_table)},
    )


def rows(table):
    return [line.split() for line in table.splitlines()[2:]]
