#!/usr/bin/env python3
"""Checks that real services are all stopped, however a start ends."""
import signal
from profiling import LIST, UP, Profiler, is_gone, new_folder, run, service

# This leaves a daemon behind, in a session of its own. It fails if the last one is still running.
DAEMONIZE = """
if [ -f daemon.pid ] && kill -0 "$(cat daemon.pid)"; then exit 9; fi
setsid sleep 60 &
echo $! > daemon.pid
sleep 0.1
"""
SERVER = "sleep 60 & echo $! > worker.pid; echo up; wait"


def services(screen_script):
    return [
        service("daemon", ["sh", "-c", DAEMONIZE]),
        service("server", ["sh", "-c", SERVER], ready=UP),
        service("screen", ["sh", "-c", screen_script], after=["daemon", "server"]),
    ]


for ending, code, message in [
    ("true", 0, ""),
    ("exit 3", 1, "screen exited with code 3"),
    ("kill -KILL $$", 1, "screen was killed by signal 9"),
    ("kill -TERM $PPID; sleep 60", -signal.SIGTERM, ""),
]:
    ran = run(services(ending))
    assert ran.code == code and message in ran.errors, (ending, ran)
    assert bool(ran.output) == (code == 0), (ending, ran)
    for file in ["daemon.pid", "worker.pid"]:
        assert is_gone((ran.folder / file).read_text()), f"{ending}: {file} is still running"

# The reader here is a child of the profiler's process, but it isn't a leftover.
THROUGH_CAT = ["bash", "-c", 'exec "$@" > >(cat)', "bash"]
ran = Profiler(new_folder(services("true")), LIST, wrapper=THROUGH_CAT).finish()
assert ran.output.startswith("screen was ready"), ran
