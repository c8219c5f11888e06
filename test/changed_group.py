#!/usr/bin/env python3
"""Checks that a service's own process gets one SIGTERM and time to stop, whichever group it's in."""
from itertools import product
from profiling import CHECK_STATE, UP, check_cases, python, run, service

JOINER = """
import signal, subprocess
def save(*_):
    time.sleep(0.3)
    open("saved", "w").close()
    os._exit(0)
signal.signal(signal.SIGTERM, save)
open("began", "w").close()
helper = subprocess.Popen(["sleep", "9"], preexec_fn=os.setpgrp)
os.setpgid(0, helper.pid)
print("up", flush=True)
time.sleep(9)
"""
ran = run([service("ui", python(JOINER), ready=UP)], "-n", "2", reset=CHECK_STATE)
assert (ran.code, ran.output) == (1, "") and "state-saved" in ran.errors, ran

# This leaves a worker in its first group. Each saves how many SIGTERMs it got.
MOVER = """
import signal, subprocess
signal.pthread_sigmask(signal.SIG_BLOCK, [signal.SIGTERM])
name = "db" if os.fork() else "worker"
if name == "db":
    {move}
    print(os.getpid(), file=open("db.pid", "w"), flush=True)
    print("up", flush=True)
signal.sigwait([signal.SIGTERM])
if name == "db": {move_at_sigterm}
count = 1
while signal.sigtimedwait([signal.SIGTERM], 0.5): count += 1
print(count, file=open(name + ".saved", "w"), flush=True)
"""
JOIN_HELPER = "os.setpgid(0, subprocess.Popen(['sleep', '1'], preexec_fn=os.setpgrp).pid)"
MOVES = {
    "nowhere": "pass",
    "its helper's": JOIN_HELPER,
    "away and back": f"{JOIN_HELPER}; os.setpgrp()",
    "the profiler's": "os.setpgid(0, os.getpgid(os.getppid()))",
    **{f"{name}'s": f"os.setpgid(0, int(open('{name}.pid').read()))" for name in ["bus", "mount"]},
}
ENDINGS = {"exit 0": 0, "exit 3": 1, "kill -STOP $(cat db.pid); sleep 0.1": 0}


def find_harm(move, ending, move_at_sigterm="nowhere"):
    mover = MOVER.format(move=MOVES[move], move_at_sigterm=MOVES[move_at_sigterm])
    ran = run([
        service("bus", ["sh", "-c", "echo $$ > bus.pid; echo up; exec sleep 60"], ready=UP),
        service("mount", ["sh", "-c", "echo $$ > mount.pid; sleep 60 &"]),
        service("db", python(mover), after=["bus", "mount"], ready=UP),
        service("ui", ["sh", "-c", ending], after=["db"]),
    ], "-n", "1")
    saved = {file.stem: int(file.read_text()) for file in ran.folder.glob("*.saved")}
    if saved != {"db": 1, "worker": 1}:
        return f"the SIGTERMs that were saved are {saved}"
    if ran.code != ENDINGS[ending]:
        return f"the profiler exited with {ran.code}: {ran.errors!r}"


cases = list(product(MOVES, ENDINGS)) + [("nowhere", "exit 0", "the profiler's")]
check_cases(find_harm, cases, at_once=4)
