#!/usr/bin/env python3
"""Saves real runs, and tries the links and failing outputs that the fakes don't have."""
import json
import os
import subprocess
from pathlib import Path
from profiling import service


def whylate(*arguments, stdout=subprocess.PIPE):
    command = [os.environ["PROGRAM"], *arguments]
    ended = subprocess.run(command, stdout=stdout, stderr=subprocess.PIPE, text=True)
    return ended.returncode, ended.stdout, ended.stderr


def write_list(*services):
    Path("list.json").write_text(json.dumps({"screen": "ui", "services": services}))


ODD_NAME = 'the "café" bus'
PAUSE = "sleep 0.2; kill -STOP $PPID; sleep 0.7; kill -CONT $PPID"
write_list(
    service("ui", ["sh", "-c", PAUSE], after=[ODD_NAME]),
    service(ODD_NAME, ["sh", "-c", "echo up; exit 1"], ready={"prints": "up"}),
)
code, report, warnings = whylate("list.json", "-n", "2", "--goal", "1ms", "--save", "boot.json")
assert code == 3 and warnings.count("warning") == 4, (code, warnings)
assert whylate("--replay", "boot.json", "--goal", "1ms") == (code, report, warnings)

# The second start fails, so the first isn't saved.
saved = Path("boot.json").read_bytes()
write_list(service("ui", ["sh", "-c", "if [ -e ran ]; then exit 4; fi; : > ran"]))
code, report, errors = whylate("list.json", "--save", "boot.json")
assert (code, report) == (1, "") and "exited with code 4" in errors
assert Path("boot.json").read_bytes() == saved

write_list(service("ui", ["true"]))
os.symlink("list.json", "soft.json")
os.link("list.json", "hard.json")
for alias in ["./list.json", "soft.json", "hard.json"]:
    code, report, errors = whylate("list.json", "--save", alias)
    assert (code, report) == (2, "") and "would overwrite the list" in errors

# A lost report outranks a missed goal, and a failed write outranks a closed pipe.
with open("/dev/full", "w") as full:
    assert whylate("--replay", "boot.json", "--goal", "1ms", stdout=full)[0] == 101
reader, writer = os.pipe()
os.close(reader)
assert whylate("list.json", "--save", "list.json/boot.json", stdout=writer)[0] == 101
