#!/usr/bin/env python3
"""Saves real runs, and tries the links and failing outputs that the fakes don't have."""
import os
from profiling import LIST, UP, Profiler, new_folder, run, service

ODD_NAME = 'the "café" bus'
PAUSE = "sleep 0.2; kill -STOP $PPID; sleep 0.7; kill -CONT $PPID"
REPLAY = ["--replay", "boot.json", "--goal", "1ms"]

live = run([
    service("ui", ["sh", "-c", PAUSE], after=[ODD_NAME]),
    service(ODD_NAME, ["sh", "-c", "echo up; exit 1"], ready=UP),
], "-n", "2", "--goal", "1ms", "--save", "boot.json", screen="ui")
assert live.code == 3 and live.errors.count("warning") == 4, live
ran = Profiler(live.folder, *REPLAY).finish()
assert (ran.code, ran.output, ran.errors) == (live.code, live.output, live.errors), ran

# The second start fails, so the first isn't saved.
saved = (live.folder / "boot.json").read_bytes()
ui = service("ui", ["sh", "-c", "if [ -e ran ]; then exit 4; fi; : > ran"])
ran = run([ui], "--save", "boot.json", files={"boot.json": saved.decode()})
assert (ran.code, ran.output) == (1, "") and "exited with code 4" in ran.errors, ran
assert (ran.folder / "boot.json").read_bytes() == saved

folder = new_folder([service("ui", ["true"])])
os.symlink(LIST, folder / "soft.json")
os.link(folder / LIST, folder / "hard.json")
for alias in [f"./{LIST}", "soft.json", "hard.json"]:
    ran = Profiler(folder, LIST, "--save", alias).finish()
    assert (ran.code, ran.output) == (2, "") and "would overwrite the list" in ran.errors, ran

# A lost report outranks a missed goal, and a failed write outranks a closed pipe.
with open("/dev/full", "w") as full:
    assert Profiler(live.folder, *REPLAY, stdout=full).finish().code == 101
reader, writer = os.pipe()
os.close(reader)
assert Profiler(folder, LIST, "--save", f"{LIST}/boot.json", stdout=writer).finish().code == 101
