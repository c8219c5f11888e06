# Reviews

## 2027-01-08, at c30f93d
One bug, in live runs. None was found in replays, predictions, medians or goals.

### What was tried
- 4,000 random recordings against an independent model, with ties, zeros, times of 10^12, odd names,
  cuts, drops, adds, cycles, `--median`, and goals that are met exactly or missed by 1 µs. All agreed.
- Live services with known computing, queueing, uninterruptible, sleeping and stopped time. Floods of
  output and messages, a split marker, near misses of `READY=1`, and extreme options.
- All 64 signals, as they are and ignored at startup. Pauses, closed streams, and 200 services with
  daemons that ignore SIGTERM.
- Recordings that were cut short or had repeated keys or wrong numbers. Reading from a pipe, and
  saving to links, pipes, a full device and the list itself.
- Size: live runs of 1,500 services and of 1,500 starts. Replays of 10,000 services and of 30,000
  starts took about two seconds each.

### Bug: a pause past the timeout can fail a service that was ready in time, and lose the run
With this list.json, whose service sends a status before `READY=1`, as many do under systemd:

    {"screen": "ui", "services": [{"name": "ui", "ready": "notify", "command": ["sh", "-c",
      "sleep 0.3; systemd-notify --no-block --status=loading; systemd-notify --no-block --ready; exec sleep 99"]}]}

    tmp/main list.json -n 1 --timeout 1s & p=$!
    sleep 0.1; kill -STOP $p; sleep 1.3; kill -CONT $p; wait $p

**Right answer:** the hold-up warning, a report and exit code 0. ui sent `READY=1` after 0.32 seconds,
and README.md says of a hold-up that "the start still counts". That's what happens without the status
message, and with `"exit"` or `"prints"`.

**What it did,** five times out of five: it gave the warning, then this line, and exited with 1.

    whylate: ui wasn't ready within 1s

It happens with the default timeout too. With `--save`, Ctrl-Z's signal and a pause of 61 seconds in
the third start left no report and no recording, so the two good starts were lost as well.

### For the owner to decide
These are documented or could be deliberate, but each was seen, and could hurt a user.
1. **A screen that crashes can be reported as fast, with no warning.** Its marker is `"ready"`, and it
   runs `echo 'bind: Address already in use' >&2; sleep 0.01; exit 1`. The marker matches "already",
   and the start is over before the exit. The report said 1.1 ms, `--goal 1s` was met in 3 of 3 starts,
   and the exit code was 0. A real Python traceback did the same.
2. **A pause counts toward `--timeout`, even if it's what blocks the command.** With the pause above,
   a `reset` of `sleep 0.3; seq 100000` fills its pipe, and the run ends with "reset wasn't ready
   within 1s". Nothing mentions the pause.
3. **If SIGTERM was ignored when the profiler began, the services ignore it too.** A shell server that
   saves its state in a `trap` was killed after two seconds, and its next start found it unclean.
4. **A pause of under half a second can name the wrong chain, with no warning.** ui follows `slow`
   (0.4 s) and `quick` (0.2 s). A pause from 0.15 to 0.55 s gave `quick -> ui`, four times out of four.
5. **With hundreds of services, the profiler's own delay can decide the chain.** Of one `sleep 0.15`
   and 200 of `sleep 0.1`, the last to be launched was blamed in 3 of 3 starts. README.md only warns
   of a chain that's mostly unexplained, and here the sleep was 100 ms of the screen's 164.
6. **A prediction can meet a goal that the real change misses.** Two services compute for 0.5 s each on
   one processor. `--drop` predicted 509 ms and met `--goal 700ms`. The real change took 1009 ms.
7. **`--median` can show an odd start's category as typical.** Starts of 100 ms, all storage, then all
   computing, then all sleep, show 100 ms of storage. That's the open question in NOTES.md.
8. **A service that passes a file descriptor with its message can fail.** `FDSTORE=1` was refused along
   with its `READY=1`, and plain `systemd-notify` under `set -e` ended the run.
9. **A wrapper that doesn't `exec` shows its service's work as sleep.** A second of computing was
   reported as 1059 ms of sleep.
10. **A daemon outlives a profiler that gets a signal it can't catch.** Those are the ones in rule 7.

Harmless: from 1,000 starts, counts are written two ways, as in "1500 of 1,500 starts". A SIGQUIT that
was ignored at startup prints the runtime's tasks to standard error, and the run goes on.
