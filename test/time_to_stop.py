#!/usr/bin/env python3
"""Checks that a process gets one SIGTERM and time to stop, and is then gone, wherever it is among
a start's processes and however the start ends."""
import signal
import sys
from profiling import UP, check_cases, is_gone, run, service

# To save, this needs time, a helper that isn't disturbed, and more output than a pipe holds.
SERVER = """
import os, signal, time
signal.signal(signal.SIGTERM, signal.SIG_DFL)
signal.pthread_sigmask(signal.SIG_BLOCK, [signal.SIGTERM])
with open("pid", "w") as file: file.write(str(os.getpid()))
signal.sigwait([signal.SIGTERM])
signal.pthread_sigmask(signal.SIG_UNBLOCK, [signal.SIGTERM])
if os.system("sleep 0.5 && seq 100000") == 0: open("saved", "w")
time.sleep({lingers})
"""
AWAIT_SERVER = "until [ -s pid ]; do sleep 0.02; done"

# Each of these runs its arguments.
WRAPPERS = {
    "script": '"$@"; exit $?',
    "stubborn": 'trap "" TERM; "$@"; exit $?',
    "orphaning": '("$@" &); exec sleep 60',
    "detaching": 'setsid "$@" & exec sleep 60',
    "leaving": '("$@" & exec setsid sleep 60) & exec sleep 60',
    "pausing": f'"$@" & {AWAIT_SERVER}; kill -STOP $!; : > placed; exec sleep 60',
    "at_sigterm": """trap '"$@" & exit' TERM; : > placed; while :; do sleep 0.05; done""",
}
PLACES = [
    [],
    ["script"],
    ["stubborn"],
    ["orphaning"],
    ["leaving"],
    ["pausing"],
    ["at_sigterm"],
    ["detaching"],
    ["detaching", "script"],
    ["detaching", "stubborn", "pausing"],
    ["detaching", *["stubborn"] * 6],
    ["stubborn", "detaching", "detaching"],
]
ENDINGS = {"exit 0": 0, "exit 3": 1, "kill -TERM $PPID; sleep 60": -signal.SIGTERM}


def find_harm(launcher, place, ending, lingers):
    command = [word for wrapper in place for word in ["sh", wrapper]]
    command += [sys.executable, "-S", "server.py"]
    wait = AWAIT_SERVER
    if {"pausing", "at_sigterm"} & set(place):
        wait = "until [ -e placed ]; do sleep 0.02; done"
    in_background = ["sh", "-c", f'"$@" & {wait}', "sh", *command]
    in_foreground = ["sh", "-c", 'echo up; exec "$@"', "sh", *command]
    services = {
        "service": [service("db", in_foreground, ready=UP)],
        "exited service": [service("db", in_background)],
        "reset": [],
    }[launcher]

    ran = run(
        [*services, service("ui", ["sh", "-c", f"{wait}; {ending}"])], "-n", "1",
        files={**WRAPPERS, "server.py": SERVER.format(lingers=lingers)},
        reset=in_background if launcher == "reset" else None,
    )
    if not (ran.folder / "saved").exists():
        return "it couldn't save"
    if not is_gone((ran.folder / "pid").read_text()):
        return "it's still running"
    if ran.code != ENDINGS[ending]:
        return f"the profiler exited with {ran.code}: {ran.errors}"


cases = [("service", place, ending, 0) for place in PLACES for ending in ENDINGS]
cases += [("service", place, "exit 0", 60) for place in PLACES]
cases += [(by, place, "exit 0", 0) for place in PLACES for by in ["exited service", "reset"]]
check_cases(find_harm, cases, at_once=8)

# This starts another of itself at each SIGTERM, so it can't always have time. It still has to go.
RESPAWNER = """
[ "$1" -lt 100 ] || exit
trap 'sleep 0.3; sh respawner.sh $(($1 + 1)) & exit' TERM
echo $$ >> pid
while :; do sleep 0.05; done
"""
for prefix in ["", "setsid"]:
    command = ["sh", "-c", f"{prefix} sh respawner.sh 0 & {AWAIT_SERVER}"]
    ran = run([service("db", command)], "-n", "1", files={"respawner.sh": RESPAWNER})
    pids = (ran.folder / "pid").read_text().split()
    assert ran.code == 0 and 1 < len(pids) < 100, (ran, pids)
    assert all(is_gone(pid) for pid in pids)

# While the profiler is paused, nothing reads the server's output. That time isn't held against it.
PAUSER = """
trap 'kill -STOP $PPID; sleep 2.5; kill -CONT $PPID; seq 1000000; sleep 0.2; : > saved; exit' TERM
echo up
while :; do sleep 0.05; done
"""
ran = run([service("db", ["sh", "-c", PAUSER], ready=UP)], "-n", "1")
assert (ran.code, ran.errors) == (0, "") and (ran.folder / "saved").exists(), ran
