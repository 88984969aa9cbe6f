#!/usr/bin/env python3
"""Checks that a command's time grows with its input, and not with the square of it."""
import os
import random
from pathlib import Path

from helpers import cpu_seconds, file_of

FIELDS = range(20_000)
Path("schema").write_text("version 1\n" + "".join(f"{tag} f{tag} adjustment cm\n" for tag in FIELDS))

# It should make no difference where in the record a change falls, or in what order they're made.
FILE_OF_LATER_TAGS = file_of(2, dict.fromkeys(range(100_000, 300_000), b""))
SHUFFLED = random.Random(1).sample(FIELDS, len(FIELDS))
ORDERS = {"rising": FIELDS, "falling": FIELDS[::-1], "shuffled": SHUFFLED}

# The allowance comes from this machine's speed, so that a slow one passes too.
Path("ada").write_bytes(FILE_OF_LATER_TAGS)
allowance = 10 * cpu_seconds("show", "schema", "ada")
too_slow = []


def measure(job, command, values):
    spent = cpu_seconds(command, "schema", "ada", *values)
    if spent > allowance:
        too_slow.append(f"{job} took {spent:.1f} s")


for order, tags in ORDERS.items():
    values = [f"f{tag}=0" for tag in tags]
    os.remove("ada")
    measure(f"saving, {order}", "save", values)
    Path("ada").write_bytes(FILE_OF_LATER_TAGS)
    measure(f"adding, {order}", "edit", values)
    measure(f"replacing, {order}", "edit", values)
    measure(f"clearing, {order}", "edit", [f"--clear=f{tag}" for tag in tags])

assert not too_slow, f"each is allowed {allowance:.1f} s, but " + "; ".join(too_slow)
