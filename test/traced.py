#!/usr/bin/env python3
"""Checks that a process that traces itself is stopped like any other that doesn't respond."""
import signal
from itertools import product
from profiling import CHECK_PROCESS, UP, check_cases, is_gone, python, run, service

TRACE = """
import ctypes
print(os.getpid(), file=open("began", "w"), flush=True)
ctypes.CDLL(None).ptrace(0, 0, 0, 0)
"""

ui = service("ui", python(TRACE + "print('up', flush=True); time.sleep(15)"), ready=UP)
ran = run([ui], "-n", "2", reset=CHECK_PROCESS)
assert (ran.code, ran.output) == (1, "") and "process-gone" in ran.errors, ran

ui = service("ui", python(TRACE + "os.system('true'); time.sleep(15)"), ready=UP)
ran = run([ui], "-n", "1", "--timeout", "1s")
assert (ran.code, ran.output, ran.errors) == (1, "", "whylate: ui wasn't ready within 1s\n"), ran

# The profiler becomes the tracer of any thread of any of its children that asks.
TRACED = """
import ctypes, signal, threading
profiler = os.getppid()

def work():
    while os.getppid() != profiler: time.sleep(0.01)
    ctypes.CDLL(None).ptrace(0, 0, 0, 0)
    print(os.getpid(), file=open("pid", "w"), flush=True)
    {then}
    time.sleep(600)

{place}
"""
PLACES = {
    "main thread": "work()",
    "other thread": "threading.Thread(target=work).start()",
    "orphan": "if os.fork() == 0 and (os.fork() == 0 or os._exit(0)): work()\ntime.sleep(600)",
    "daemon": "if os.fork() == 0: ctypes.CDLL(None).daemon(1, 1); work()\ntime.sleep(600)",
}
ANNOUNCE = "print('up', flush=True)"
GET_STUCK = "signal.raise_signal(signal.SIGWINCH)"
AWAIT_PID = "until [ -s pid ]; do sleep 0.02; done; sleep 0.1"
CTRL_C = "kill -INT $PPID; sleep 60"

# What the traced thread does next, what the screen does, and how the run has to end.
STORIES = [
    (ANNOUNCE, "true", 0, ""),
    (ANNOUNCE, CTRL_C, -signal.SIGINT, ""),
    (f"{ANNOUNCE}; {GET_STUCK}", "true", 0, ""),
    (f"{ANNOUNCE}; os._exit(0)", "while kill -0 $(cat pid); do sleep 0.02; done", 0, ""),
    (GET_STUCK, "true", 1, "whylate: db wasn't ready within 3s\n"),
    (GET_STUCK, CTRL_C, -signal.SIGINT, ""),
]


def find_harm(place, story):
    then, screen, code, errors = story
    ran = run([
        service("db", python(TRACED.format(place=PLACES[place], then=then)), ready=UP),
        service("ui", ["sh", "-c", f"{AWAIT_PID}; {screen}"]),
    ], "-n", "1", "--timeout", "3s" if errors else "20s")
    if not is_gone((ran.folder / "pid").read_text()):
        return "it's still there"
    if (ran.code, ran.errors) != (code, errors):
        return f"the profiler exited with {ran.code}: {ran.errors!r}"


signal.signal(signal.SIGINT, signal.SIG_DFL)  # The profiler would inherit an ignored one.
cases = list(product(PLACES, STORIES))
check_cases(find_harm, cases, at_once=8)
