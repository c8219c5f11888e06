#!/usr/bin/env python3
"""Checks that a service can finish shutting down, whatever it has to say and however a start ends."""
import signal
from profiling import python, run, service

# At SIGTERM, this prints more than a pipe holds, and sends more messages than a socket holds.
SERVER = """
import signal, socket
signal.pthread_sigmask(signal.SIG_BLOCK, [signal.SIGTERM])
notify = socket.socket(socket.AF_UNIX, socket.SOCK_DGRAM)
notify.connect(os.environ["NOTIFY_SOCKET"].replace("@", "\\0"))
notify.send(b"{message}")
open("running", "w")
signal.sigwait([signal.SIGTERM])
for _ in range(600):
    notify.send(b"STOPPING=1")
    print("x" * 1000, flush=True)
open("saved", "w")
"""

for message, ending, code in [
    ("READY=1", "exit 0", 0),
    ("READY=1", "exit 3", 1),
    ("STATUS=loading", "exit 3", 1),
    ("READY=1", "kill -TERM $PPID; sleep 60", -signal.SIGTERM),
    ("STATUS=loading", "kill -TERM $PPID; sleep 60", -signal.SIGTERM),
]:
    ran = run([
        service("server", python(SERVER.format(message=message)), ready="notify"),
        service("screen", ["sh", "-c", f"until rm running; do sleep 0.01; done; {ending}"]),
    ], "--starts", "1")
    assert ran.code == code, (message, ending, ran)
    assert (ran.folder / "saved").exists(), f"the server didn't finish, after {message} and {ending}"
