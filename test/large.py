#!/usr/bin/env python3
"""Runs each command on a very large record, and checks the bytes against README.md's layout."""
import datetime
import os
import random
import resource
import struct
import subprocess
import zlib
from pathlib import Path

PROGRAM = os.environ["PROGRAM"]
KNOWN = range(2, 40_001, 2)
DAY = datetime.date(2027, 1, 5)


def run(*arguments):
    return subprocess.check_output([PROGRAM, *arguments], text=True, timeout=60)


def file_of(version, entries):
    body = struct.pack(">IQ", version, len(entries)) + b"".join(
        struct.pack(">IQ", tag, len(value)) + value for tag, value in sorted(entries.items())
    )
    return b"FIT1" + struct.pack(">QI", len(body), zlib.crc32(body)) + body


def head(kind, number):
    """Begins a value in Stet's binary format."""
    if number < 24:
        return bytes([kind + number])
    size = (number.bit_length() + 7) // 8
    return bytes([kind + 23 + size]) + number.to_bytes(size, "little")


def history(*steps):
    """Each step is a date or None, and a dict in which None stands for a value that's cleared."""
    parts = [b"HISTORY1\x81\x01\x9d", head(160, len(steps)), b"\x02\x2b\x08\x83\x10"]
    for date, updates in steps:
        parts.append(head(0, (date - datetime.date(1970, 1, 1)).days) if date else b"\xe0")
        parts.append(head(96, 2 * len(updates)))
        for tag, value in updates.items():
            update = b"\xc0\x6f\xce" if value is None else b"\xc1\x9c\xf0" + head(64, len(value)) + value
            parts.append(head(0, tag) + update)
    return {4051113061: b"".join(parts)}


def adjustment(centimeters):
    return b"Ac" + struct.pack(">q", centimeters * 10_000)


Path("schema").write_text("version 1\n" + "".join(f"{tag} f{tag} adjustment cm\n" for tag in KNOWN))
record = Path("ada")

run("save", "schema", "ada", f"--date={DAY}", *(f"f{tag}={-tag}" for tag in reversed(KNOWN)))
entries = {tag: adjustment(-tag) for tag in KNOWN}
assert record.read_bytes() == file_of(1, entries | history((DAY, entries)))

# A later version adds values of kinds that don't exist yet, in between the known ones.
noise = random.Random(1)
unknown = {tag: noise.randbytes(tag % 50) for tag in range(1, 200_000, 2)}
unknown[0xFFFF_FFFF] = noise.randbytes(20_000_000)
record.write_bytes(file_of(99, entries | unknown))

zeroed, cleared = KNOWN[::2], KNOWN[1::2]
changes = [f"f{tag}=0" for tag in zeroed] + [f"--clear=f{tag}" for tag in cleared]
run("edit", "schema", "ada", f"--date={DAY}", *changes)
zeros = {tag: adjustment(0) for tag in zeroed}
steps = (None, dict(sorted((entries | unknown).items()))), (DAY, zeros | dict.fromkeys(cleared))
assert record.read_bytes() == file_of(1, zeros | unknown | history(*steps))

run("copy", "ada", "workshop")
assert Path("workshop").read_bytes() == file_of(1, zeros | unknown)

shown = run("show", "schema", "ada")
assert shown.count("checked, no change") == len(zeroed)
assert shown.count("not taken") == len(cleared)
assert shown.count("not recognized") == len(unknown)

printed = run("history", "schema", "ada")
assert printed.count("not taken -> ") == len(entries) + len(unknown)
assert printed.count(" -> 0 cm") == len(zeroed) and printed.count(" -> not taken") == len(cleared)
assert run("show", "schema", "ada", "--step=2").splitlines()[1:] == shown.splitlines()[1:]

run("restore", "schema", "ada", "1", f"--date={DAY}")
assert record.read_bytes() == file_of(1, entries | unknown | history(*steps, (DAY, entries)))
run("copy", "ada", "workshop", "--replace")
assert Path("workshop").read_bytes() == file_of(1, entries | unknown)

# However many values aren't put back, one line lists them all.
record.write_bytes(file_of(1, entries | unknown | history((DAY, entries))))
told = subprocess.run([PROGRAM, "restore", "schema", "ada", "1"], capture_output=True, text=True, timeout=60)
assert (told.returncode, told.stdout) == (0, "")
assert told.stderr == "fitting: not put back: " + ", ".join(f"#{tag}" for tag in unknown) + "\n"


def cpu_seconds(*arguments):
    before = resource.getrusage(resource.RUSAGE_CHILDREN)
    run(*arguments)
    after = resource.getrusage(resource.RUSAGE_CHILDREN)
    return after.ru_utime + after.ru_stime - before.ru_utime - before.ru_stime


# With 10,000 steps, no command takes 20 times as long as it does to show the values with none.
record.write_bytes(file_of(1, entries))
allowance = 20 * cpu_seconds("show", "schema", "ada")
steps = [(DAY, entries)] + [(DAY, {tag: adjustment(0)}) for tag in zeroed[:9_999]]
record.write_bytes(file_of(1, entries | {tag: adjustment(0) for tag in zeroed[:9_999]} | history(*steps)))
size = record.stat().st_size
for command, *rest in ["edit", "f4=0"], ["show"], ["show", "--step=9999"], ["history"], ["restore", "1", "f2"]:
    spent = cpu_seconds(command, "schema", "ada", *rest)
    assert spent < allowance, f"{command} took {spent:.2f} s, and is allowed {allowance:.2f} s"

assert cpu_seconds("copy", "ada", "cutter") < allowance
assert run("show", "schema", "ada", "--step=10002").startswith("Step 10002 of 10002, ")
assert record.stat().st_size - size < 50, "each of the two new steps holds just one value"
