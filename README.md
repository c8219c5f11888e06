# whylate

Shows why a screen appears late. It launches a list of services on Linux, each as soon as its
prerequisites are ready, and samples each main thread until the service announces that it's ready.
Over repeated starts, it reports where the time went, which chain of services decided when the
screen was ready, and how much slack the others had.

    stet build -o tmp/whylate
    tmp/whylate demo/scooter.json

The demo needs Python 3, and its three starts take twelve seconds each.

    dashboard was ready after 12069.8 ms (the mean of 3 starts, from 12052.3 to 12085.7).

    Deciding chain in 3 of 3 starts: storage -> maps -> gps -> dashboard

    Where the time went (mean, in ms)
    service    startup  computing  queueing  storage   sleep  unexplained
    can-bus     1426.6      134.3      59.7      0.0  1232.3          0.3
    storage     1567.4      504.6      40.7    986.2    31.3          4.6
    battery     2580.3       39.7       1.5      0.0  2536.0          3.1
    telemetry   5069.2     2034.9    2001.0      0.0  1030.1          3.2
    maps        6569.3     3842.7    2001.4    686.5    34.1          4.6
    gps         3067.2       33.5       0.0      0.0  3033.7          0.0
    dashboard    865.8      834.4       0.1      0.0    28.7          2.6

    Where to save (in ms; a saving is what the screen gains if that service alone takes no time)
    service    on the chain  least slack  mean slack  mean saving
    can-bus          0 of 3       7188.9      7197.0          0.0
    storage          3 of 3          0.0         0.0       1567.4
    battery          0 of 3       7188.9      7197.0          0.0
    telemetry        0 of 3   not needed  not needed          0.0
    maps             3 of 3          0.0         0.0       6569.3
    gps              3 of 3          0.0         0.0       3067.2
    dashboard        3 of 3          0.0         0.0        865.8

    Timeline (mean, in ms; # was on a reported chain)
    service    ready at
    can-bus      1426.6  |-----                                   |
    storage      1567.4  |######                                  |
    battery      4006.9  |    ----------                          |
    telemetry    6636.6  |     -----------------                  |
    maps         8136.7  |     ######################             |
    gps         11204.0  |                          ############  |
    dashboard   12069.8  |                                     ###|

Here, three seconds can come from gps's sleep, and two from the time that maps queues for the
processor. Speeding up battery would gain nothing. Each saving is for that service alone, so savings
can't be added together: after 7.2 seconds, the chain through battery takes over. To try several
together, see "Trying changes against a goal".

## Listing your services

```json
{
  "screen": "dashboard",
  "reset": ["sync"],
  "services": [
    {"name": "mount", "command": ["sleep", "0.2"], "ready": "exit"},
    {"name": "bus", "command": ["systemd-notify", "--no-block", "--ready"], "ready": "notify"},
    {"name": "dashboard", "command": ["sh", "-c", "echo first frame; sleep 60"],
      "after": ["mount", "bus"], "ready": {"prints": "first frame"}}
  ]
}
```

| `ready` | The service is ready when it |
|-|-|
| `"notify"` | sends `READY=1` to `$NOTIFY_SOCKET`, as it would under systemd |
| `{"prints": "TEXT"}` | has printed TEXT anywhere in its output or errors |
| `"exit"` | exits with 0 |

Commands run with your rights, in the current folder, without a shell. `reset` is optional, and runs
untimed before each start. Without one that drops the page cache, starts are warm, and show less
storage time than a real boot would.

A command can't use the terminal, so sudo mustn't need a password. Its output is a pipe, so it has
to flush the TEXT that it prints. `systemd-notify` needs `--no-block`. An announcement only counts
until 100 ms after the service's own process exits, so run a forking daemon in the foreground, or
list it as `"exit"`. Don't begin a command with `setsid`: it forks and exits at once, so the real
service is neither sampled nor waited for.

TEXT also matches inside a word, so `"ready"` is found in "Address already in use". A service that
fails after it was ready gets a warning, and the start still counts. But failures are only watched
for until 100 ms after the last service is ready, so a later crash goes unmentioned. That wait is in
no reported time, and ends early once every service's own process has ended.

However a start ends, every process in a service's process group gets SIGTERM, and up to two seconds
before SIGKILL, as does the service's own process if it has joined another. Then so does any daemon
that has left its group, including one from `reset`.

The options are `--starts` (3), `--interval` between samples (5ms) and `--timeout` for each service
(60s). The exit code is 1 if a start fails, 2 for a wrong option, list or recording, 3 for a missed
goal, and 101 if the report or the recording can't be written.

## When one start is odd

    tmp/whylate demo/scooter.json --starts 5 --median

One slow start, such as a cold first one, drags the means with it, and can make a service look like
the best saving though it saves nothing in the others. Use `--median` when the first line's range is
wide and you want the usual start. Keep the means if the occasional slow start is what you're after.

    ui was ready after 800.0 ms (the median of 3 starts, from 780.0 to 3500.0).

It works with a live run, a replay or a prediction, and gives a median wherever there was a mean.
With an even number of starts, that's the lower of the two middle values. Every start still counts
toward the chains, the range, the least slack and the goal. A recording doesn't keep the option, so
give it again to replay with medians.

Each figure has its own median, so a chain's startups needn't add up to the screen's time. But a
service's categories always add up to its startup. If their medians don't, they're moved by just the
difference, toward their times in a start that had the median startup.

## Trying changes against a goal

    tmp/whylate demo/scooter.json --save boot.json
    tmp/whylate --replay boot.json --cut gps:sleep=3s --cut maps:queueing=2s --goal 7s

The second command launches nothing, not even `reset`. It prints the whole report as it would be
with those changes, and the saved run's warnings.

    Prediction: 4999.9 ms sooner than the measured 12246.9 ms.

    dashboard would be ready after 7247.0 ms (the mean of 3 starts, from 7233.5 to 7255.4).
    ...

    Goal of 7000.0 ms: met in 0 of 3 starts
    service    over by
    storage      255.5
    maps         255.5
    gps          255.5
    dashboard    255.5

Without changes, `--replay` prints the saved run's report. It refuses `--starts`, `--interval`,
`--timeout` and `--save`. Give as many changes as you like. They apply together to every start.

| Change | What it does |
|-|-|
| `--cut SERVICE:CATEGORY=DURATION` | takes up to that much from a category, or all of it without `=DURATION`. Cuts add up |
| `--drop SERVICE:PREREQUISITE` | removes a prerequisite that the recorded `after` has. Nothing is inherited in its place |
| `--add SERVICE:PREREQUISITE` | appends one that the recorded `after` lacks |

Names may contain colons, so a change is refused unless exactly one reading of it is valid. Changes
that together leave a cycle are refused too.

**A prediction keeps all other times as they were measured.** It doesn't know that services that now
overlap would compete for the processor or the disk, or that less computing in one would shorten
another's queueing. So measure again once you've made the change.

`--goal` works with a live run too. A start meets it if its screen is ready no later. A path follows
prerequisites from a service that has none to the screen, and "over by" is the most that the startups
on any path through that service exceed the goal in any start, rounded up.

A recording is JSON that you can edit. Its times are whole microseconds from 0 to 10^12, and an
omitted category is 0. `held_up` and `failed` are optional, and keep a start's warnings.

    {"list": {"screen": "ui", "services": [...]},
     "starts": [{"times": {"ui": {"computing": 1500, "sleep": 90000}}, "held_up": true, "failed": ["ui"]}]}

A run with no report leaves the file as it was. So does a failed write, which still prints the
report. Saving over the list itself is refused.

## What the categories mean

| Category | The main thread was | From |
|-|-|-|
| computing | on a processor | the kernel's counter, which needs `CONFIG_SCHED_INFO` |
| queueing | waiting for a processor | the same |
| storage | in an uninterruptible wait, which is usually for storage | samples |
| sleep | waiting for a timer, a message, a child or another thread | samples |
| unexplained | not launched yet, stopped, or in a wait that the samples missed | what's left |

Only the main thread is sampled, so a wrapper script should `exec` its service. Computing can also
show as sleep if a program moves its work between threads, as Go programs do, or replaces itself by
calling `exec` from another thread.

The profiler shares the machine too. On a small one, or with hundreds of services starting at once,
raise `--interval`. Launches go one at a time, and a service's wait for its own counts toward its
startup and its saving. So don't trust a chain whose services' time is mostly unexplained.

If the profiler is kept from running for over half a second at a stretch while it measures a start,
as by Ctrl-Z, it says so on standard error. The start still counts. Shorter hold-ups may go
unmentioned, though they can skew the times and the chain too.

    whylate: warning: the profiler was held up during start 1, so that start's times and chain may be wrong

Only half a second of each hold-up counts toward the `--timeout` of a service or of `reset`. An
announcement that was made in time counts, however late the profiler reads it.

## What's proved
Of the figures that the report is printed from, with or without `--median`, whatever was measured:
- A service's categories, with unexplained time, add up exactly to its startup time: in each start,
  in the mean, in the median and after rounding. Each category's mean is off by less than a
  microsecond, and rounding moves it by less than 0.1 ms.
- With `--median`, the screen's time and each service's startup are the medians, and are times that
  some start really had. With two or more starts, neither changes if its slowest value gets slower.
- With `--median`, a service's categories are their own medians, if those add up to its startup. If
  not, they're moved just enough to add up, toward their times in a start that had that startup, and
  never past them.
- Each start has one deciding chain in the report, with the number of starts that had it, and there
  are no other chains. A chain follows the `after` lists from a service with no prerequisites to the
  screen.
- In a start that had a chain, each link is a prerequisite that was ready last, and the chain's
  startups add up to that start's screen time. The means or medians in the tables needn't.
- A service whose name is in none of the chains gets no saving. In a start, each saving is exactly
  what the screen would gain if that service took no time and the others took as long as they did.
- In a start, one service running late by no more than its slack doesn't delay the screen, and any
  more delays it by the excess. No delay of one that's "not needed" reaches the screen.
- Each service that was started has a row, with the least and the mean or median of its own figures.
- A goal counts as met if every start's screen is ready by then, and not otherwise. If a path misses
  it in any start, each service on that path is listed as over by at least that much.
- Cuts and drops never make any start's screen later.

Of a live run:
- A service is launched only after all its prerequisites count as ready, and is timed from the last.
- A service counts as ready only once the profiler has heard its announcement or, for `"exit"`, seen
  it exit with 0. Its ready time is read after that, so it may be later than the announcement.
- Every start is followed by the cleanup. There's a report only if all the starts and their cleanups
  succeeded, and it's made from those starts. Each counts once, with each service's own times.
- A recording is only saved once there's a report to print. It's built from the same services and
  times as the report, provided that putting the list in order kept each service once.

A replay runs no program.

These are only tested, with fakes in src/ and real processes in test/:
- Reading the JSON, refusing a cycle, and keeping each service once when the list is put in order.
- Recognizing an announcement, hearing it promptly, and launching without delay.
- Running `reset` before each start, untimed, and deciding that a service has timed out, after a
  hold-up too.
- Naming the service that failed first, and warning of one that failed after it was ready.
- Noticing that the profiler was held up, and warning of it.
- Reaping services and orphans as they exit, and sparing a process that's later given such a pid.
- Reading from a service while it stops.
- Reading the clock and /proc, and dividing blocked time into storage, sleep and unexplained.
- Keeping a start's warnings, writing and reading a recording, and so that a replay prints the same
  report and warnings. Recognizing the list under another name.
- Reading the changes, and that they give the recording that editing it by hand would.
- That a replay's or a prediction's report is made from that recording's list and starts.
- Handing the goal and `--median` on to the report, a prediction's label, and the exit code.
- That `--median` leaves the warnings, the exit code and the recording as they are, and which of a
  service's categories move first to add up to its median startup.
- How many starts met the goal, and that its table has no extra rows and no figure that's too high.
- The order of the chains and the rows, and turning the figures into text.
- That the cleanup gives each process SIGTERM and time to stop, whichever group it's in, unless they
  keep starting others. That it ends, even if a process traces itself.
- That it really stops every process, after a signal or a panic too. It doesn't run after
  SIGKILL, or another signal that the profiler can't catch, which NOTES.md lists.
