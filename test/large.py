#!/usr/bin/env python3
"""Runs each command on a very large record, and checks the bytes against README.md's layout."""
import os
import random
import struct
import subprocess
import zlib
from pathlib import Path

PROGRAM = os.environ["PROGRAM"]
KNOWN = range(2, 40_001, 2)


def run(*arguments):
    return subprocess.check_output([PROGRAM, *arguments], text=True, timeout=60)


def file_of(version, entries):
    body = struct.pack(">IQ", version, len(entries)) + b"".join(
        struct.pack(">IQ", tag, len(value)) + value for tag, value in sorted(entries.items())
    )
    return b"FIT1" + struct.pack(">QI", len(body), zlib.crc32(body)) + body


def adjustment(centimeters):
    return b"Ac" + struct.pack(">q", centimeters * 10_000)


Path("schema").write_text("version 1\n" + "".join(f"{tag} f{tag} adjustment cm\n" for tag in KNOWN))
record = Path("ada")

run("save", "schema", "ada", *(f"f{tag}={-tag}" for tag in reversed(KNOWN)))
entries = {tag: adjustment(-tag) for tag in KNOWN}
assert record.read_bytes() == file_of(1, entries)

# A later version adds values of kinds that don't exist yet, in between the known ones.
noise = random.Random(1)
unknown = {tag: noise.randbytes(tag % 50) for tag in range(1, 200_000, 2)}
unknown[0xFFFF_FFFF] = noise.randbytes(20_000_000)
record.write_bytes(file_of(99, entries | unknown))

zeroed, cleared = KNOWN[::2], KNOWN[1::2]
run("edit", "schema", "ada", *(f"f{tag}=0" for tag in zeroed), *(f"--clear=f{tag}" for tag in cleared))
assert record.read_bytes() == file_of(1, {tag: adjustment(0) for tag in zeroed} | unknown)

shown = run("show", "schema", "ada")
assert shown.count("checked, no change") == len(zeroed)
assert shown.count("not taken") == len(cleared)
assert shown.count("not recognized") == len(unknown)
