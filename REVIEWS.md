# Reviews

## 2027-01-08, at c30f93d
One bug, in live runs. None was found in replays, predictions, medians or goals.

### What was tried
- 4,000 random recordings against an independent model, with ties, zeros, times of 10^12, odd names,
  cuts, drops, adds, cycles, `--median`, and goals that are met exactly or missed by 1 µs. All agreed.
- Live services with known computing, queueing, uninterruptible, sleeping and stopped time. Floods of
  output and messages, a split marker, near misses of `READY=1`, and extreme options.
- All 64 signals, as they are and ignored at startup. Pauses, closed streams, and 200 services with
  daemons that ignore SIGTERM.
- Recordings that were cut short or had repeated keys or wrong numbers. Reading from a pipe, and
  saving to links, pipes, a full device and the list itself.
- Size: live runs of 1,500 services and of 1,500 starts. Replays of 10,000 services and of 30,000
  starts took about two seconds each.

### Bug: a pause past the timeout can fail a service that was ready in time, and lose the run
With this list.json, whose service sends a status before `READY=1`, as many do under systemd:

    {"screen": "ui", "services": [{"name": "ui", "ready": "notify", "command": ["sh", "-c",
      "sleep 0.3; systemd-notify --no-block --status=loading; systemd-notify --no-block --ready; exec sleep 99"]}]}

    tmp/main list.json -n 1 --timeout 1s & p=$!
    sleep 0.1; kill -STOP $p; sleep 1.3; kill -CONT $p; wait $p

**Right answer:** the hold-up warning, a report and exit code 0. ui sent `READY=1` after 0.32 seconds,
and README.md says of a hold-up that "the start still counts". That's what happens without the status
message, and with `"exit"` or `"prints"`.

**What it did,** five times out of five: it gave the warning, then this line, and exited with 1.

    whylate: ui wasn't ready within 1s

It happens with the default timeout too. With `--save`, Ctrl-Z's signal and a pause of 61 seconds in
the third start left no report and no recording, so the two good starts were lost as well.

### For the owner to decide
These are documented or could be deliberate, but each was seen, and could hurt a user.
1. **A screen that crashes can be reported as fast, with no warning.** Its marker is `"ready"`, and it
   runs `echo 'bind: Address already in use' >&2; sleep 0.01; exit 1`. The marker matches "already",
   and the start is over before the exit. The report said 1.1 ms, `--goal 1s` was met in 3 of 3 starts,
   and the exit code was 0. A real Python traceback did the same.
2. **A pause counts toward `--timeout`, even if it's what blocks the command.** With the pause above,
   a `reset` of `sleep 0.3; seq 100000` fills its pipe, and the run ends with "reset wasn't ready
   within 1s". Nothing mentions the pause.
3. **If SIGTERM was ignored when the profiler began, the services ignore it too.** A shell server that
   saves its state in a `trap` was killed after two seconds, and its next start found it unclean.
4. **A pause of under half a second can name the wrong chain, with no warning.** ui follows `slow`
   (0.4 s) and `quick` (0.2 s). A pause from 0.15 to 0.55 s gave `quick -> ui`, four times out of four.
5. **With hundreds of services, the profiler's own delay can decide the chain.** Of one `sleep 0.15`
   and 200 of `sleep 0.1`, the last to be launched was blamed in 3 of 3 starts. README.md only warns
   of a chain that's mostly unexplained, and here the sleep was 100 ms of the screen's 164.
6. **A prediction can meet a goal that the real change misses.** Two services compute for 0.5 s each on
   one processor. `--drop` predicted 509 ms and met `--goal 700ms`. The real change took 1009 ms.
7. **`--median` can show an odd start's category as typical.** Starts of 100 ms, all storage, then all
   computing, then all sleep, show 100 ms of storage. That's the open question in NOTES.md.
8. **A service that passes a file descriptor with its message can fail.** `FDSTORE=1` was refused along
   with its `READY=1`, and plain `systemd-notify` under `set -e` ended the run.
9. **A wrapper that doesn't `exec` shows its service's work as sleep.** A second of computing was
   reported as 1059 ms of sleep.
10. **A daemon outlives a profiler that gets a signal it can't catch.** Those are the ones in rule 7.

Harmless: from 1,000 starts, counts are written two ways, as in "1500 of 1,500 starts". A SIGQUIT that
was ignored at startup prints the runtime's tasks to standard error, and the run goes on.

## 2027-01-08, second review, at 13df47d
Four new bugs, all in live runs. Ordinary services can hit the first, and the others take an unusual
one. The pause bug above is still there.

### What was tried
- Services that stop or wait for one another. Services that change their group, trace themselves, run
  under strace, rename or end their main thread, `exec` from another thread, or close their output.
- What a service inherits: variables, descriptors, limits and signals. Commands that can't be run, and
  running out of descriptors among 700 services with daemons. A `reset` that leaves a daemon.
- Ctrl-C, Ctrl-\, Ctrl-S and a hang-up on a real terminal. A start of 75 seconds.
- 9,000 announcements just before an exit, with `--interval 1us`, and 40,000 warnings to a slow reader.
  None was lost. A run with 600 warnings replayed exactly.
- Saving to a private file, to a name that isn't UTF-8, and while the list or the path changes.
- A replay of 1,000 services that each follow all the earlier ones: 12 seconds for 10 starts.

### Bug 1: a service that has exited still looks alive to the others, which gives false times
Here ui stops the splash screen, and waits up to five seconds for it to go:

    {"screen": "ui", "services": [
      {"name": "splash", "ready": {"prints": "UP"}, "command": ["python3", "-uc",
        "import os, signal; signal.signal(15, lambda *_: os._exit(0)); print(os.getpid(), file=open('splash.pid', 'w')); print('UP'); signal.pause()"]},
      {"name": "ui", "after": ["splash"], "ready": "exit", "command": ["sh", "-c",
        "p=$(cat splash.pid); kill $p; for i in $(seq 50); do kill -0 $p || break; sleep 0.1; done"]}]}

    tmp/main list.json --goal 1s

**Right answer:** about 0.2 seconds, the goal met, and exit code 0. splash exits at once, and the two
commands took 0.15 seconds without the profiler. No document says that an exited service lingers.

**What it did,** in every start: ui waited the full five seconds. With no warning, it reported
5192.8 ms, offered a saving of 5083.8 ms in ui, missed the goal and exited with 3.

Other usual ways of waiting lose the run. `start-stop-daemon --stop --pidfile … --retry 2` said that
splash "refused to die", and `tail --pid` timed out. Each took under 0.1 seconds without the profiler.
A finished `"exit"` service does it too: a later one's `pgrep` loop timed out, and its check of a pid
file said "already running".

### Bug 2: a service that traces itself hangs the profiler
Some closed-source programs call `ptrace(PTRACE_TRACEME)` to keep debuggers out, as this does:

    {"screen": "ui", "services": [{"name": "ui", "ready": {"prints": "UP"}, "command": ["python3", "-uc",
      "import ctypes, time; ctypes.CDLL(None).ptrace(0, 0, 0, 0); print('UP'); time.sleep(99)"]}]}

    tmp/main list.json -n 1 --timeout 1s --save boot.json

**Right answer:** a report and a recording in about two seconds. ui is ready at once, and README.md
gives a process "up to two seconds before SIGKILL".

**What it did,** three times out of three: it printed and saved nothing, and never killed ui. Two
SIGINTs did nothing. SIGTERM ended it 24 seconds later, with a dump of the runtime's tasks. With the
same service in C, it was still hanging after 200 seconds.

### Bug 3: a service that joins another process group is killed with no SIGTERM
This one joins its helper's group, and saves its state on SIGTERM. It needs Python 3.11.

    {"screen": "ui", "services": [{"name": "ui", "ready": {"prints": "UP"}, "command": ["python3", "-uc",
      "import os, subprocess, signal; signal.signal(15, lambda *_: (open('saved', 'w'), os._exit(0))); c = subprocess.Popen(['sleep', '9'], process_group=0); os.setpgid(0, c.pid); print('UP'); signal.pause()"]}]}

**Right answer,** in an empty folder: ui gets SIGTERM and writes `saved`, by rule 8 of NOTES.md. It
does without the `setpgid`.

**What it did,** in 3 of 3 starts: it waited two seconds and killed ui, and `saved` was never written.

### Bug 4: the main thread's computing becomes sleep if another thread calls `exec`

    {"screen": "ui", "services": [{"name": "ui", "ready": "exit", "command": ["python3", "-c",
      "import os, threading, time\nwhile time.thread_time() < 0.5: pass\nthreading.Thread(target=os.execvp, args=('sleep', ['sleep', '0.1'])).start()"]}]}

**Right answer:** 500 ms of computing and 100 of sleep, by README.md's table of categories. That's
what it reports when the main thread calls `exec`.

**What it did:** 2.8 ms of computing and 599.3 of sleep, with no warning. A wrapper in Go can get there
without meaning to: its `syscall.Exec` ran on another thread in 9 of 12 runs.

### For the owner to decide
1. **A plain Go program's computing is mostly shown as sleep.** One that starts no goroutines, and
   computes and allocates for 500 ms, got from 215 to 470 ms of sleep in ten runs. Go moves `main`
   between threads. README.md says that only the main thread is sampled, but warns only of wrappers.
2. **A command that begins with `setsid` isn't waited for.** With `"exit"`,
   `["setsid", "sh", "-c", "sleep 1; exit 1"]` was reported as ready in 1.5 ms, with no warning. From a
   script, it takes a second and fails.
3. **The cleanup can stop a process that no start launched.** It killed the `sleep`, four times out of
   four, in `bash -c '(sleep 0.1; setsid sleep 3 &) & exec tmp/main list.json'`, with a start of 0.5 s.
4. **`--save` can overwrite the list if its path only leads there once the run is under way.** That was
   seen with a link that a service made, and with `new/../list.json` where a service made `new`.
