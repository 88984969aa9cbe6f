#!/usr/bin/env python3
"""Kills the built program in the middle of real saves, and runs many edits at once."""
import os
import random
import subprocess
import time
from pathlib import Path

PROGRAM = os.environ["PROGRAM"]
FIELDS = range(1, 41)
Path("schema").write_text("version 1\n" + "".join(f"{tag} f{tag} text\n" for tag in FIELDS))
os.mkdir("clients")
record = Path("clients/ada")
EDIT = ["edit", "f1=new", "f2=new", "--date=2027-01-05"]


def start(command, *values):
    return subprocess.Popen([PROGRAM, command, "schema", record, *values])


def finish(command, *values):
    assert start(command, *values).wait() == 0


def run(command):
    return subprocess.check_output([PROGRAM, command, "schema", record], text=True)


def kills_leave_a_whole_record():
    # A record of a few megabytes takes long enough to write for a kill to land inside the write.
    finish("save", "f1=old", "f2=old")
    for tag in FIELDS[2:]:
        finish("edit", f"f{tag}=" + "x" * 100_000)
    old = record.read_bytes()
    shown = run("show")
    began = time.monotonic()
    finish(*EDIT)
    duration = time.monotonic() - began
    new = record.read_bytes()

    kept_old = left_temporary = 0
    for _ in range(100):
        finish("edit", "f1=old", "f2=old")
        assert run("show") == shown
        assert os.listdir("clients") == ["ada"], "the next save should tidy up after a kill"
        record.write_bytes(old)
        process = start(*EDIT)
        time.sleep(random.uniform(0, duration * 1.2))
        process.kill()
        process.wait()
        assert record.read_bytes() in (old, new)
        kept_old += record.read_bytes() == old
        left_temporary += len(os.listdir("clients")) > 1
    print(f"of 100 kills, {kept_old} left the old record and {left_temporary} a hidden file")


def edits_at_once_are_all_kept():
    earlier = run("history")
    processes = [start("edit", f"f{tag}=edit {tag}") for tag in FIELDS]
    assert [process.wait() for process in processes] == [0] * len(FIELDS)
    rows = [line.split(maxsplit=1) for line in run("show").splitlines()[1:]]
    assert rows == [[f"f{tag}", f'"edit {tag}"'] for tag in FIELDS]

    # Each is a step of its own, after the steps that were there.
    history = run("history")
    assert history.startswith(earlier)
    added = history[len(earlier) :].splitlines()
    assert all(line.startswith("Step ") and "no date" not in line for line in added[::2])
    assert sorted(row.split(" -> ")[1] for row in added[1::2]) == sorted(f'"edit {tag}"' for tag in FIELDS)


kills_leave_a_whole_record()
edits_at_once_are_all_kept()
