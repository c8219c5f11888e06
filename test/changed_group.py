#!/usr/bin/env python3
"""Checks that a service's own process gets one SIGTERM and time to stop, whichever group it's in."""
from profiling import python, run, service

UP = {"prints": "UP"}
JOINER = """
import signal, subprocess
def save(*_):
    time.sleep(0.3)
    open("saved", "w").close()
    os._exit(0)
signal.signal(signal.SIGTERM, save)
open("began", "w").close()
helper = subprocess.Popen(["sleep", "9"], preexec_fn=os.setpgrp)
os.setpgid(0, helper.pid)
print("UP", flush=True)
time.sleep(9)
"""
CHECK = """
if [ -e saved ]; then echo state-saved; exit 1; fi
if [ -e began ]; then echo state-lost; exit 1; fi
"""
ran = run([service("ui", python(JOINER), ready=UP)], "-n", "2", reset=["sh", "-c", CHECK])
assert (ran.code, ran.output) == (1, "") and "state-saved" in ran.errors, ran
