#!/usr/bin/env python3
"""A stand-in service. It takes steps such as `compute=0.5`, in seconds, and then says it's ready."""
import os
import signal
import socket
import sys
import tempfile
import time


def compute(seconds):
    end = time.thread_time() + seconds
    while time.thread_time() < end:
        pass


def store(seconds):
    end = time.monotonic() + seconds
    with tempfile.TemporaryFile(dir=".") as file:
        while time.monotonic() < end:
            os.pwrite(file.fileno(), b"odometer", 0)
            os.fsync(file.fileno())


# The scooter has one processor, which all of its services share.
os.sched_setaffinity(0, {min(os.sched_getaffinity(0))})

for step in sys.argv[1:]:
    action, seconds = step.split("=")
    {"compute": compute, "store": store, "sleep": time.sleep}[action](float(seconds))

with socket.socket(socket.AF_UNIX, socket.SOCK_DGRAM) as notify:
    notify.sendto(b"READY=1", os.environ["NOTIFY_SOCKET"].replace("@", "\0"))
signal.pause()
