#!/usr/bin/env python3
"""Checks that a service can finish shutting down, however much it has to say."""
import os
from profiling import profile, python, service

SERVER = """
import signal
signal.pthread_sigmask(signal.SIG_BLOCK, [signal.SIGTERM])
print("up", flush=True)
signal.sigwait([signal.SIGTERM])
print("x" * 200_000, flush=True)
open("saved", "w")
"""
profile("server", [service("server", python(SERVER), ready={"prints": "up"})], "--starts", "1")
assert os.path.exists("saved")
