#!/usr/bin/env python3
"""Pauses the real profiler until after a timeout, and checks who is said to have timed out."""
from profiling import CHECK_BEGAN, python, run, service

FILES = {
    "ui.sh": """
        : > began
        sleep 0.1
        kill -STOP $PPID
        sleep 0.1
        systemd-notify --no-block --status=loading
        systemd-notify --no-block --ready
        sleep 2.5
        kill -CONT $PPID
        exec sleep 5
    """,
    "reset.sh": "sleep 0.1\nkill -STOP $PPID\n(sleep 2.5; kill -CONT $PPID) &\nseq 100000\n",
}
ui = service("ui", ["sh", "ui.sh"], ready="notify")
ran = run([ui], "-n", "2", "--timeout", "2s", files=FILES, reset=CHECK_BEGAN)
assert (ran.code, ran.output) == (1, "") and "second-start" in ran.errors, ran
assert "held up during start 1" in ran.errors, ran

ui = service("ui", ["sh", "-c", "echo ui-launched; exit 1"])
ran = run([ui], "-n", "1", "--timeout", "2s", files=FILES, reset=["sh", "reset.sh"])
assert (ran.code, ran.output) == (1, "") and "ui-launched" in ran.errors, ran
assert "held up" not in ran.errors, ran

# Here the part of the pause that counts is the whole timeout, and much comes before the
# announcement. A flood with no announcement still times out.
SEND = {
    "notify": """
notify = socket.socket(socket.AF_UNIX, socket.SOCK_DGRAM)
notify.connect(os.environ["NOTIFY_SOCKET"].replace("@", "\\0"))
send, noise = notify.send, b"STATUS=loading"
""",
    "prints": """
fcntl.fcntl(1, fcntl.F_SETPIPE_SZ, 1 << 20)
send, noise = lambda data: os.write(1, data), b"x" * 120_000
""",
}
ANNOUNCE_IN_PAUSE = """
for _ in range(8): send(noise)
send(b"READY=1")
time.sleep(0.5)
os.kill(os.getppid(), signal.SIGCONT)
time.sleep(60)
"""
FLOOD = "while True: send(noise)"
PAUSING = ["sh", "-c", 'kill -STOP $PPID; exec "$@"', "sh"]
for way, ready in [("notify", "notify"), ("prints", {"prints": "READY=1"})]:
    for prefix, work, times_out in [(PAUSING, ANNOUNCE_IN_PAUSE, False), ([], FLOOD, True)]:
        command = prefix + python("import fcntl, signal, socket" + SEND[way] + work)
        ran = run([service("ui", command, ready=ready)], "-n", "1", "--timeout", "500ms")
        assert ran.code == times_out and ("wasn't ready within" in ran.errors) == times_out, ran
