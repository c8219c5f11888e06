#!/usr/bin/env python3
"""Sends the profiler real signals, and checks that a service's daemon never outlives it."""
import resource
import signal
import time
from profiling import LIST, Profiler, is_gone, new_folder, service

NAMES = "HUP INT QUIT USR1 USR2 ALRM TERM XCPU VTALRM PROF IO PWR"
FATAL = [signal.Signals["SIG" + name] for name in NAMES.split()]
FATAL += range(signal.SIGRTMIN, signal.SIGRTMAX + 1)
HARMLESS = [signal.SIGCHLD, signal.SIGCONT, signal.SIGURG, signal.SIGWINCH]

# The daemon writes its process id once it has left the service's session.
DAEMON = "setsid sh -c 'echo $$ > new.pid; mv new.pid daemon.pid; exec sleep 60' &"


def start(script, ready="notify", ignored=()):
    """Returns the profiler and the daemon's id, once both are running."""
    def set_up():
        resource.setrlimit(resource.RLIMIT_CORE, (0, 0))
        for each in FATAL:
            signal.signal(each, signal.SIG_IGN if each in ignored else signal.SIG_DFL)

    folder = new_folder([service("screen", ["sh", "-c", script], ready=ready)])
    profiler = Profiler(folder, LIST, "--starts", "1", preexec_fn=set_up)
    pid_file = folder / "daemon.pid"
    while not pid_file.exists():
        assert profiler.poll() is None
        time.sleep(0.01)
    daemon = int(pid_file.read_text())
    pid_file.unlink()
    return profiler, daemon


def expect_clean_exit(profiler, daemon, code):
    ran = profiler.finish(timeout=30)
    assert ran.code == code and bool(ran.output) == (code == 0), (ran, code)
    assert is_gone(daemon), f"the daemon outlived an exit with {code}"


for fatal in FATAL:
    profiler, daemon = start(f"{DAEMON} exec sleep 60")
    profiler.send_signal(fatal)
    expect_clean_exit(profiler, daemon, -fatal)

# These processes ignore SIGTERM. An impatient user goes on signaling until they've been killed.
for fatal in [signal.SIGINT, signal.SIGQUIT]:
    profiler, daemon = start(f"trap '' TERM; {DAEMON} exec sleep 60")
    while profiler.poll() is None:
        profiler.send_signal(fatal)
        time.sleep(0.3)
    expect_clean_exit(profiler, daemon, -fatal)

# A signal that wouldn't have ended the profiler doesn't end the measurement, as under nohup.
ignored = [signal.SIGHUP, signal.SIGINT, signal.SIGQUIT, signal.SIGUSR1, signal.SIGRTMAX]
profiler, daemon = start(f"{DAEMON} until [ -f go ]; do sleep 0.01; done", "exit", ignored)
for each in HARMLESS + ignored:
    profiler.send_signal(each)
(profiler.folder / "go").touch()
expect_clean_exit(profiler, daemon, 0)
