#!/usr/bin/env python3
"""Checks that waiting for a real disk counts as storage, and not as sleep."""
import os
import resource
import subprocess
import sys
from profiling import read_report, run, service

WRITES = 1000
WRITE = ["dd", "if=/dev/zero", "of=journal", "bs=4k", f"count={WRITES}", "oflag=dsync"]

subprocess.run(WRITE, check=True, capture_output=True)
if resource.getrusage(resource.RUSAGE_CHILDREN).ru_nvcsw < WRITES:
    with open(os.environ["SKIP_FILE"], "w") as file:
        file.write("writes don't block on this file system")
    sys.exit()

times = read_report(run([service("journal", WRITE)], "--interval", "1ms")).times["journal"]
assert times.storage > 10 * times.sleep
