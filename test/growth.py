#!/usr/bin/env python3
"""Checks that a command's time grows with its input, and not with the square of it."""
import os
import random
import resource
import struct
import subprocess
import zlib
from pathlib import Path

PROGRAM = os.environ["PROGRAM"]
FIELDS = range(20_000)
Path("schema").write_text("version 1\n" + "".join(f"{tag} f{tag} adjustment cm\n" for tag in FIELDS))


def cpu_seconds(command, *values):
    before = resource.getrusage(resource.RUSAGE_CHILDREN)
    arguments = [PROGRAM, command, "schema", "ada", *values]
    subprocess.run(arguments, stdout=subprocess.DEVNULL, check=True, timeout=120)
    after = resource.getrusage(resource.RUSAGE_CHILDREN)
    return after.ru_utime + after.ru_stime - before.ru_utime - before.ru_stime


def write_record(tags):
    body = struct.pack(">IQ", 2, len(tags)) + b"".join(struct.pack(">IQ", tag, 0) for tag in tags)
    Path("ada").write_bytes(b"FIT1" + struct.pack(">QI", len(body), zlib.crc32(body)) + body)


# It should make no difference where in the record a change falls, or in what order they're made.
LATER = range(100_000, 300_000)
SHUFFLED = random.Random(1).sample(FIELDS, len(FIELDS))
ORDERS = {"rising": FIELDS, "falling": FIELDS[::-1], "shuffled": SHUFFLED}

# The allowance comes from this machine's speed, so that a slow one passes too.
write_record(LATER)
allowance = 10 * cpu_seconds("show")
too_slow = []


def measure(job, command, values):
    spent = cpu_seconds(command, *values)
    if spent > allowance:
        too_slow.append(f"{job} took {spent:.1f} s")


for order, tags in ORDERS.items():
    values = [f"f{tag}=0" for tag in tags]
    os.remove("ada")
    measure(f"saving, {order}", "save", values)
    write_record(LATER)
    measure(f"adding, {order}", "edit", values)
    measure(f"replacing, {order}", "edit", values)
    measure(f"clearing, {order}", "edit", [f"--clear=f{tag}" for tag in tags])

assert not too_slow, f"each is allowed {allowance:.1f} s, but " + "; ".join(too_slow)
