"""What the scripts in this folder share: listing services, running the built profiler on them, and
checking how it went."""
import json
import os
import subprocess
import sys
import tempfile
import time
from collections import namedtuple
from concurrent.futures import ThreadPoolExecutor
from decimal import Decimal
from pathlib import Path

LIST = "services.json"
UP = {"prints": "up"}

# As `reset`, each of these ends the run before its second start, and says what the first one left.
# They look for two files that a service writes: `began`, with its pid, and `saved`.
CHECK_BEGAN = ["sh", "-c", "if [ -e began ]; then echo second-start; exit 1; fi"]
CHECK_STATE = ["sh", "-c", """
if [ -e saved ]; then echo state-saved; exit 1; fi
if [ -e began ]; then echo state-lost; exit 1; fi
"""]
CHECK_PROCESS = ["sh", "-c", """
[ -e began ] || exit 0
if kill -0 "$(cat began)" 2>/dev/null; then echo process-alive; else echo process-gone; fi
exit 1
"""]

Run = namedtuple("Run", "code output errors seconds folder")
Times = namedtuple("Times", "startup computing queueing storage sleep unexplained")
Report = namedtuple("Report", "screen_ms chains times savings")


def service(name, command, after=(), ready="exit"):
    return {"name": name, "command": command, "after": after, "ready": ready}


def python(code):
    return [sys.executable, "-S", "-c", "import os, time\n" + code]


def new_folder(services, screen=None, reset=None, files={}):
    """Makes a folder with these files and LIST. By default, the last service is the screen."""
    folder = Path(tempfile.mkdtemp(dir="."))
    listed = {"screen": screen or services[-1]["name"], "services": services, "reset": reset}
    for name, text in {**files, LIST: json.dumps(listed)}.items():
        (folder / name).write_text(text)
    return folder


class Profiler(subprocess.Popen):
    """The profiler, running in a folder. `wrapper` is a command that runs its arguments."""

    def __init__(self, folder, *arguments, wrapper=(), stdout=subprocess.PIPE, **settings):
        self.folder, self.began_at = folder, time.monotonic()
        super().__init__([*wrapper, os.environ["PROGRAM"], *arguments], cwd=folder,
                         stdout=stdout, stderr=subprocess.PIPE, text=True, **settings)

    def finish(self, input=None, timeout=120):
        try:
            output, errors = self.communicate(input, timeout)
        except subprocess.TimeoutExpired:
            self.kill()
            raise
        return Run(self.returncode, output, errors, time.monotonic() - self.began_at, self.folder)


def run(services, *options, **contents):
    """Profiles these services to the end, in a `new_folder` with these contents."""
    return Profiler(new_folder(services, **contents), LIST, *options).finish()


def is_gone(pid):
    return not Path(f"/proc/{int(pid)}").exists()


def check_cases(find_harm, cases, at_once=1):
    """Calls `find_harm` with each case's arguments, and fails with all the harms that it returns."""
    with ThreadPoolExecutor(at_once) as pool:
        harms = pool.map(lambda case: find_harm(*case), cases)
    failures = [f"{case}: {harm}" for case, harm in zip(cases, harms) if harm]
    assert not failures, "\n".join([f"{len(failures)} of {len(cases)} cases failed", *failures])


def read_report(ran):
    """Checks that the run succeeded, and that each service has a row that adds up."""
    assert ran.code == 0, ran
    print(ran.errors + ran.output[:4000])

    headline, chains, time_table, saving_table, _ = ran.output.split("\n\n")
    times = {row[0]: Times(*map(Decimal, row[1:])) for row in rows(time_table)}
    assert len(times) == len(json.loads((ran.folder / LIST).read_text())["services"])
    for name, (startup, *categories) in times.items():
        assert startup == sum(categories), name

    return Report(
        screen_ms=Decimal(headline.split()[4]),
        chains=[line.split(": ")[1].split(" -> ") for line in chains.splitlines()],
        times=times,
        savings={row[0]: Decimal(row[-1]) for row in rows(saving_table)},
    )


def rows(table):
    return [line.split() for line in table.splitlines()[2:]]
