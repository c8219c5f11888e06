#!/usr/bin/env python3
"""Profiles real services whose behavior is known. The bounds allow for a busy machine."""
from profiling import python, read_report, run, service

# Two of these have to share one processor.
COMPUTE = """
os.sched_setaffinity(0, {min(os.sched_getaffinity(0))})
while time.thread_time() < 0.4: pass
"""
COMPUTE_IN_WORKER = """
import threading
def work():
    while time.thread_time() < 0.4: pass
threading.Thread(target=work).start()
"""
# This prints more than a pipe holds, and sends more messages than a socket holds, both before and
# after it's ready.
NOTIFY = """
import socket
notify = socket.socket(socket.AF_UNIX, socket.SOCK_DGRAM)
notify.connect(os.environ["NOTIFY_SOCKET"].replace("@", "\\0"))
def chatter():
    for _ in range(1000):
        notify.send(b"STATUS=busy")
        print("x" * 1000)
chatter()
time.sleep(0.5)
open("announced", "w")
notify.send(b"READY=1")
chatter()
open("unblocked", "w")
time.sleep(60)
"""
SCREEN = """
assert os.path.exists("announced")
while not os.path.exists("unblocked"): time.sleep(0.01)
print("first frame")
"""

report = read_report(run([
    service("left", python(COMPUTE)),
    service("right", python(COMPUTE)),
    service("threaded", python(COMPUTE_IN_WORKER)),
    service("sleeper", python(NOTIFY), after=["left"], ready="notify"),
    service("screen", python(SCREEN), after=["left", "sleeper"], ready={"prints": "first frame"}),
], "--starts", "1"))

times = report.times
assert 390 <= times["left"].computing <= 450 and 390 <= times["right"].computing <= 450
assert times["left"].queueing + times["right"].queueing >= 400
assert times["left"].sleep <= 50
assert times["sleeper"].sleep >= 450
assert times["threaded"].computing <= 200 and times["threaded"].sleep >= 350
assert report.chains == [["left", "sleeper", "screen"]]
assert report.savings["right"] == report.savings["threaded"] == 0
assert report.savings["sleeper"] == times["sleeper"].startup
