#!/usr/bin/env python3
"""Pauses the real profiler until after a timeout, and checks who is said to have timed out."""
from profiling import run, service

FILES = {
    "ui.sh": """
        : > began
        sleep 0.1
        kill -STOP $PPID
        sleep 0.1
        systemd-notify --no-block --status=loading
        systemd-notify --no-block --ready
        sleep 2.5
        kill -CONT $PPID
        exec sleep 5
    """,
    "check.sh": "if [ -e began ]; then echo second-start; exit 1; fi\n",
    "reset.sh": "sleep 0.1\nkill -STOP $PPID\n(sleep 2.5; kill -CONT $PPID) &\nseq 100000\n",
}
ui = service("ui", ["sh", "ui.sh"], ready="notify")
ran = run([ui], "-n", "2", "--timeout", "2s", files=FILES, reset=["sh", "check.sh"])
assert (ran.code, ran.output) == (1, "") and "second-start" in ran.errors, ran
assert "held up during start 1" in ran.errors, ran

ui = service("ui", ["sh", "-c", "echo ui-launched; exit 1"])
ran = run([ui], "-n", "1", "--timeout", "2s", files=FILES, reset=["sh", "reset.sh"])
assert (ran.code, ran.output) == (1, "") and "ui-launched" in ran.errors, ran
assert "held up" not in ran.errors, ran
