#!/usr/bin/env python3
"""Runs each command on very large records.

It checks the bytes against README.md's layout, that a long list of what wasn't put back is whole,
and that 10,000 steps don't make a command slow.
"""
import datetime
import random
import subprocess
from pathlib import Path

from helpers import PROGRAM, adjustment, cpu_seconds, file_of, history, run

DAY = datetime.date(2027, 1, 5)
RECORD = Path("ada")
KNOWN = range(2, 40_001, 2)
ZEROED, CLEARED = KNOWN[::2], KNOWN[1::2]
ENTRIES = {tag: adjustment(-tag) for tag in KNOWN}

# A later version adds values of kinds that don't exist yet, in between the known ones.
noise = random.Random(1)
UNKNOWN = {tag: noise.randbytes(tag % 50) for tag in range(1, 200_000, 2)}
UNKNOWN[0xFFFF_FFFF] = noise.randbytes(20_000_000)


def bytes_follow_the_layout():
    run("save", "schema", "ada", f"--date={DAY}", *(f"f{tag}={-tag}" for tag in reversed(KNOWN)))
    assert RECORD.read_bytes() == file_of(1, ENTRIES | history((DAY, ENTRIES)))

    RECORD.write_bytes(file_of(99, ENTRIES | UNKNOWN))
    changes = [f"f{tag}=0" for tag in ZEROED] + [f"--clear=f{tag}" for tag in CLEARED]
    run("edit", "schema", "ada", f"--date={DAY}", *changes)
    zeros = {tag: adjustment(0) for tag in ZEROED}
    steps = (None, dict(sorted((ENTRIES | UNKNOWN).items()))), (DAY, zeros | dict.fromkeys(CLEARED))
    assert RECORD.read_bytes() == file_of(1, zeros | UNKNOWN | history(*steps))

    run("copy", "ada", "workshop")
    assert Path("workshop").read_bytes() == file_of(1, zeros | UNKNOWN)

    shown = run("show", "schema", "ada")
    assert shown.count("checked, no change") == len(ZEROED)
    assert shown.count("not taken") == len(CLEARED)
    assert shown.count("not recognized") == len(UNKNOWN)

    printed = run("history", "schema", "ada")
    assert printed.count("not taken -> ") == len(ENTRIES) + len(UNKNOWN)
    assert printed.count(" -> 0 cm") == len(ZEROED) and printed.count(" -> not taken") == len(CLEARED)
    assert run("show", "schema", "ada", "--step=2").splitlines()[1:] == shown.splitlines()[1:]

    run("restore", "schema", "ada", "1", f"--date={DAY}")
    assert RECORD.read_bytes() == file_of(1, ENTRIES | UNKNOWN | history(*steps, (DAY, ENTRIES)))
    run("copy", "ada", "workshop", "--replace")
    assert Path("workshop").read_bytes() == file_of(1, ENTRIES | UNKNOWN)


def one_line_lists_all_that_is_not_put_back():
    RECORD.write_bytes(file_of(1, ENTRIES | UNKNOWN | history((DAY, ENTRIES))))
    command = [PROGRAM, "restore", "schema", "ada", "1"]
    told = subprocess.run(command, capture_output=True, text=True, timeout=60)
    assert (told.returncode, told.stdout) == (0, "")
    assert told.stderr == "fitting: not put back: " + ", ".join(f"#{tag}" for tag in UNKNOWN) + "\n"


def many_steps_stay_quick():
    # With 10,000 steps, no command takes 20 times as long as it does to show the values with none.
    RECORD.write_bytes(file_of(1, ENTRIES))
    allowance = 20 * cpu_seconds("show", "schema", "ada")
    steps = [(DAY, ENTRIES)] + [(DAY, {tag: adjustment(0)}) for tag in ZEROED[:9_999]]
    zeros = {tag: adjustment(0) for tag in ZEROED[:9_999]}
    RECORD.write_bytes(file_of(1, ENTRIES | zeros | history(*steps)))
    size = RECORD.stat().st_size
    for command, *rest in ["edit", "f4=0"], ["show"], ["show", "--step=9999"], ["history"], ["restore", "1", "f2"]:
        spent = cpu_seconds(command, "schema", "ada", *rest)
        assert spent < allowance, f"{command} took {spent:.2f} s, and is allowed {allowance:.2f} s"

    assert cpu_seconds("copy", "ada", "cutter") < allowance
    assert run("show", "schema", "ada", "--step=10002").startswith("Step 10002 of 10002, ")
    assert RECORD.stat().st_size - size < 50, "each of the two new steps holds just one value"


Path("schema").write_text("version 1\n" + "".join(f"{tag} f{tag} adjustment cm\n" for tag in KNOWN))
bytes_follow_the_layout()
one_line_lists_all_that_is_not_put_back()
many_steps_stay_quick()
