# whylate

whylate shows why a screen appears late, and where you could save time. It launches a list of
services on Linux, each as soon as its prerequisites are ready, and samples each main thread until the
service announces that it's ready. Over repeated starts, it reports where the time went, which chain
of services decided when the screen was ready, and how much slack the others had.

## Try it

The demo imitates a scooter whose dashboard takes twelve seconds to appear, and starts it three
times. It needs Python 3. Run these commands from this folder:

    stet build -o tmp/whylate
    tmp/whylate demo/scooter.json

You'll get a report like this one. The times, here and in the other examples, will vary from run to
run and from machine to machine.

    dashboard was ready after 12167.4 ms (the mean of 3 starts, from 12152.2 to 12180.7).

    Deciding chain in 3 of 3 starts: storage -> maps -> gps -> dashboard

    Where the time went (mean, in ms)
    service    startup  computing  queueing  storage   sleep  unexplained
    can-bus     1452.3      145.1      61.4      0.0  1245.4          0.4
    storage     1593.0      513.2      46.7    982.6    44.6          5.9
    battery     2592.0       43.3       2.4      0.0  2544.7          1.6
    telemetry   5091.2     2047.6    2001.4      0.0  1037.9          4.3
    maps        6590.0     3867.6    2001.6    675.3    41.6          3.9
    gps         3090.6       50.6       0.2      0.0  3039.8          0.0
    dashboard    893.6      850.3       0.1      0.0    39.5          3.7

    Where to save (in ms; a saving is what the screen gains if that service alone takes no time)
    service    on the chain  least slack  mean slack  mean saving
    can-bus          0 of 3       7200.5      7229.4          0.0
    storage          3 of 3          0.0         0.0       1593.0
    battery          0 of 3       7200.5      7229.4          0.0
    telemetry        0 of 3   not needed  not needed          0.0
    maps             3 of 3          0.0         0.0       6590.0
    gps              3 of 3          0.0         0.0       3090.6
    dashboard        3 of 3          0.0         0.0        893.6

    Timeline (mean, in ms; # was on a reported chain)
    service    ready at
    can-bus      1452.3  |-----                                   |
    storage      1593.0  |######                                  |
    battery      4044.3  |    ----------                          |
    telemetry    6684.2  |     -----------------                  |
    maps         8183.1  |     ######################             |
    gps         11273.8  |                          ############  |
    dashboard   12167.4  |                                     ###|

Here, three seconds can come from gps's sleep, and two from the time that maps queues for the
processor. Speeding up battery would gain nothing.

## Reading the report

- A service's **startup** lasts from when its last prerequisite was ready until it's ready itself.
- The **deciding chain** leads to the screen through the prerequisites that were ready last.
- A service's **slack** is how much longer it could take, alone, without delaying the screen. It's
  "not needed" if the screen doesn't wait for that service at all.
- A **saving** is how much earlier the screen would be ready if that service took no time, and the
  others took as long as they did. Processor or disk time that this would free is never credited.

Savings can't be added together. In the demo, the chain through battery takes over once 7.2 seconds
are saved. To try several together, see "Trying changes against a goal".

Each startup is divided into five categories:

| Category | The main thread was | From |
|-|-|-|
| computing | on a processor | the kernel's counter, which needs `CONFIG_SCHED_INFO` |
| queueing | waiting for a processor | the same |
| storage | in an uninterruptible wait, which is usually for storage | samples |
| sleep | waiting for a timer, a message, a child or another thread | samples |
| unexplained | not launched yet, stopped, or in a wait that the samples missed | what's left |

## Listing your services

Write a JSON file like this one, and pass it in place of demo/scooter.json. `screen` names the service
that you're waiting for, and `after` lists a service's prerequisites.

```json
{
  "screen": "dashboard",
  "reset": ["sync"],
  "services": [
    {"name": "mount", "command": ["sleep", "0.2"], "ready": "exit"},
    {"name": "bus", "command": ["systemd-notify", "--no-block", "--ready"], "ready": "notify"},
    {"name": "dashboard", "command": ["sh", "-c", "echo first frame; sleep 60"],
      "after": ["mount", "bus"], "ready": {"prints": "first frame"}}
  ]
}
```

| `ready` | The service is ready when it |
|-|-|
| `"notify"` | sends `READY=1` to `$NOTIFY_SOCKET`, as it would under systemd |
| `{"prints": "TEXT"}` | has printed TEXT anywhere in its output or errors |
| `"exit"` | exits with 0 |

`reset` is optional, and runs untimed before each start. Without one that drops the page cache,
starts are warm, and show less storage time than a real boot would.

### Writing a command
- Commands run with your rights, in the current folder, without a shell.
- A command can't use the terminal, so sudo mustn't need a password.
- Only the main thread is sampled, so a wrapper script should `exec` its service.
- Don't begin a command with `setsid`. It forks and exits at once, so the real service is neither
  sampled nor waited for.

### Announcing that a service is ready
- A command's output is a pipe, so it has to flush the TEXT that it prints.
- TEXT also matches inside a word, so `"ready"` is found in "Address already in use".
- `systemd-notify` needs `--no-block`.
- An announcement only counts until 100 ms after the service's own process exits. So run a forking
  daemon in the foreground, or list it as `"exit"`.

## Options and exit codes

| Option | What it does |
|-|-|
| `-n N`, `--starts N` | sets how many times the services are started (3 by default) |
| `--interval DURATION` | sets the time between samples (5ms by default) |
| `--timeout DURATION` | sets how long each service, and `reset`, has to become ready (60s by default) |
| `--median` | reports medians in place of means |
| `--goal DURATION` | checks that the screen is ready by then in every start |
| `--save FILE` | also writes a recording of the run |
| `--replay` | takes a recording in place of the list, and launches nothing |
| `--cut`, `--drop`, `--add` | make a replay predict the effect of a change |

| Exit code | What it means |
|-|-|
| 0 | The report was printed, and any goal was met. |
| 1 | A start failed, so there's no report. |
| 2 | An option, the list or the recording is wrong. |
| 3 | A start missed the goal. |
| 101 | The report or the recording couldn't be written. |

## When one start is odd

    tmp/whylate demo/scooter.json --starts 5 --median

One slow start, such as a cold first one, drags the means with it, and can make a service look like
the best saving though it saves nothing in the others. Use `--median` when the first line's range is
wide and you want the usual start. Keep the means if the occasional slow start is what you're after.

    dashboard was ready after 12184.5 ms (the median of 5 starts, from 12134.7 to 12207.8).

It works with a live run, a replay or a prediction, and gives a median wherever there was a mean.
With an even number of starts, that's the lower of the two middle values. Every start still counts
toward the chains, the range, the least slack and the goal. A recording doesn't keep the option, so
give it again to replay with medians.

Each figure has its own median, so a chain's startups needn't add up to the screen's time. But a
service's categories always add up to its startup. If their medians don't, they're moved by just the
difference, toward their times in a start that had the median startup.

## Trying changes against a goal

    tmp/whylate demo/scooter.json --save boot.json
    tmp/whylate --replay boot.json --cut gps:sleep=3s --cut maps:queueing=2s --goal 7s

The second command launches nothing, not even `reset`. It prints the whole report as it would be
with those changes, and the saved run's warnings.

    Prediction: 5000.0 ms sooner than the measured 12167.4 ms.

    dashboard would be ready after 7167.4 ms (the mean of 3 starts, from 7152.2 to 7180.7).
    ...

    Goal of 7000.0 ms: met in 0 of 3 starts
    service    over by
    storage      180.8
    maps         180.8
    gps          180.8
    dashboard    180.8

Without changes, `--replay` prints the saved run's report. It refuses `--starts`, `--interval`,
`--timeout` and `--save`. Give as many changes as you like. They apply together to every start.

| Change | What it does |
|-|-|
| `--cut SERVICE:CATEGORY=DURATION` | takes up to that much from a category, or all of it without `=DURATION`. Cuts add up |
| `--drop SERVICE:PREREQUISITE` | removes a prerequisite that the recorded `after` has. Nothing is inherited in its place |
| `--add SERVICE:PREREQUISITE` | appends one that the recorded `after` lacks |

Names may contain colons, so a change is refused unless exactly one reading of it is valid. Changes
that together leave a cycle are refused too.

**A prediction keeps all other times as they were measured.** It doesn't know that services that now
overlap would compete for the processor or the disk, or that less computing in one would shorten
another's queueing. So measure again once you've made the change.

`--goal` works with a live run too. A start meets it if its screen is ready no later. A path follows
prerequisites from a service that has none to the screen, and "over by" is the most that the startups
on any path through that service exceed the goal in any start, rounded up.

### Recordings
A recording is JSON that you can edit. Its times are whole microseconds from 0 to 10^12, and an
omitted category is 0. `held_up` and `failed` are optional, and keep a start's warnings.

    {"list": {"screen": "ui", "services": [...]},
     "starts": [{"times": {"ui": {"computing": 1500, "sleep": 90000}}, "held_up": true, "failed": ["ui"]}]}

A run with no report leaves the file as it was. So does a failed write, which still prints the
report. Saving over the list itself is refused.

## When to doubt a report

**Computing can show as sleep.** That happens if a program moves its work between threads, as Go
programs do, or replaces itself by calling `exec` from another thread.

**The profiler shares the machine.** On a small one, or with hundreds of services starting at once,
raise `--interval`. Launches go one at a time, and a service's wait for its own counts toward its
startup and its saving. So don't trust a chain whose services' time is mostly unexplained.

**A service can fail after it was ready.** It gets a warning, and the start still counts. But failures
are only watched for until 100 ms after the last service is ready, so a later crash goes unmentioned.
That wait is in no reported time, and ends early once every service's own process has ended.

**The profiler can be held up.** If it's kept from running for over half a second at a stretch while
it measures a start, as by Ctrl-Z, it says so on standard error. The start still counts. Shorter
hold-ups may go unmentioned, though they can skew the times and the chain too.

    whylate: warning: the profiler was held up during start 1, so that start's times and chain may be wrong

Only half a second of each hold-up counts toward the `--timeout` of a service or of `reset`. An
announcement that was made in time counts, however late the profiler reads it.

## How your services are stopped

However a start ends, even by Ctrl-C, every process in a service's process group gets SIGTERM, and up
to two seconds before SIGKILL. So does the service's own process if it has joined another group. Then
so does any daemon that has left its group, including one from `reset`.

A service that keeps leaving its group and coming back could miss its SIGTERM, or get two. The cleanup
doesn't run if the profiler gets SIGKILL, or another signal that it can't catch, which NOTES.md lists.

## What's proved

`stet prove` checks the statements in this section for every input.

These hold for the figures that the report is printed from, with or without `--median`:
- A service's categories, with unexplained time, add up exactly to its startup time: in each start,
  in the mean, in the median and after rounding. Each category's mean is off by less than a
  microsecond, and rounding moves it by less than 0.1 ms.
- With `--median`, the screen's time and each service's startup are the medians, and are times that
  some start really had. With two or more starts, neither changes if its slowest value gets slower.
- With `--median`, a service's categories are their own medians, if those add up to its startup. If
  not, they're moved just enough to add up, toward their times in a start that had that startup, and
  never past them.
- Each start has one deciding chain in the report, with the number of starts that had it, and there
  are no other chains. A chain follows the `after` lists from a service with no prerequisites to the
  screen.
- In a start that had a chain, each link is a prerequisite that was ready last, and the chain's
  startups add up to that start's screen time. The means or medians in the tables needn't.
- A service whose name is in none of the chains gets no saving. In a start, each saving is exactly
  what the screen would gain if that service took no time and the others took as long as they did.
- In a start, one service running late by no more than its slack doesn't delay the screen, and any
  more delays it by the excess. No delay of one that's "not needed" reaches the screen.
- Each service that was started has a row, with the least and the mean or median of its own figures.
- A goal counts as met if every start's screen is ready by then, and not otherwise. If a path misses
  it in any start, each service on that path is listed as over by at least that much.
- Cuts and drops never make any start's screen later.

These hold for a live run:
- A service is launched only after all its prerequisites count as ready, and is timed from the last.
- A service counts as ready only once the profiler has heard its announcement or, for `"exit"`, seen
  it exit with 0. Its ready time is read after that, so it may be later than the announcement.
- Every start is followed by the cleanup. There's a report only if all the starts and their cleanups
  succeeded, and it's made from those starts. Each counts once, with each service's own times.
- A recording is only saved once there's a report to print. It's built from the same services and
  times as the report, provided that putting the list in order kept each service once.

It's also proved that a replay runs no program.

## What's only tested

The rest isn't proved. `stet test --scripts` tests the following, with fakes in src/ and real
processes in test/.

**Your services start as you listed them.** The JSON is read correctly, a cycle is refused, and each
service is kept once when the list is put in order. `reset` runs untimed before each start, and
services are launched without delay. Services and orphans are reaped as they exit.

**The measured times are right.** An announcement is recognized, and heard promptly. The clock and
/proc are read correctly, and blocked time is divided into storage, sleep and unexplained.

**You're told what went wrong.** The service that failed first is named, and a service times out when
it should, after a hold-up too. There's a warning if one failed after it was ready, or if the profiler
was held up. The exit code is the one in the table above.

**The report shows the figures that you asked for.** The figures are turned into the right text, with
the chains and the rows in order. The goal and `--median` are handed on to the report. The number of
starts that met the goal is right, and the goal's table has no extra rows and no figure that's too
high. `--median` leaves the warnings, the exit code and the recording as they are, and moves a
service's categories in the order that NOTES.md gives.

**Replays and predictions are faithful.** A recording is written and read back with each start's
warnings, so a replay prints the same report and warnings. A replay's or a prediction's report is made
from that recording's list and starts. Changes are read correctly, give the recording that editing it
by hand would, and get the right label. Saving over the list is refused even under another name.

**Your services are stopped, and get time to save their state.** The cleanup really stops every
process, after a signal or a panic too, and it ends even if a process traces itself. Each process gets
SIGTERM and time to stop, whichever group it's in, unless it keeps starting others or changing its
group. Its output is read meanwhile. An unrelated process that's later given a reaped one's pid is
spared.
