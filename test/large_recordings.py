#!/usr/bin/env python3
"""Replays chains whose times are all at the limit, so that their arithmetic needs over 64 bits."""
import json
import os
from subprocess import PIPE
from profiling import Profiler, Times, service

LONGEST = dict.fromkeys(Times._fields[1:], 10**12)

os.nice(19)  # The scripts that run beside this one measure time.

for count, starts, *options in [(200, 9_300), (200, 9_300, "--median"), (47_000, 1)]:
    names = [f"s{number}" for number in range(count)]
    services = [service(name, ["false"], after=names[at - 1:at]) for at, name in enumerate(names)]
    recording = json.dumps({
        "list": {"screen": names[-1], "services": services},
        "starts": [{"times": dict.fromkeys(names, LONGEST)}] * starts,
    })
    profiler = Profiler(".", "--replay", "/dev/stdin", "--goal", "1ms", *options, stdin=PIPE)
    ran = profiler.finish(recording, timeout=None)
    assert (ran.code, ran.errors) == (3, ""), ran.errors

    total_ms = count * 5 * 10**9
    assert ran.output.startswith(f"{names[-1]} was ready after {total_ms}.0 ms")
    assert ran.output.endswith(f"{names[-1]:7}  {total_ms - 1}.0\n")
