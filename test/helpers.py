"""What the scripts share: running the built program, timing it, and a second encoder of its files.

The encoder is written from README.md's layout, and shares no code with the program.
"""
import datetime
import os
import resource
import struct
import subprocess
import zlib

PROGRAM = os.environ["PROGRAM"]


def run(*arguments):
    return subprocess.check_output([PROGRAM, *arguments], text=True, timeout=60)


def cpu_seconds(*arguments):
    before = resource.getrusage(resource.RUSAGE_CHILDREN)
    run(*arguments)
    after = resource.getrusage(resource.RUSAGE_CHILDREN)
    return after.ru_utime + after.ru_stime - before.ru_utime - before.ru_stime


def file_of(version, entries):
    body = struct.pack(">IQ", version, len(entries)) + b"".join(
        struct.pack(">IQ", tag, len(value)) + value for tag, value in sorted(entries.items())
    )
    return b"FIT1" + struct.pack(">QI", len(body), zlib.crc32(body)) + body


def head(kind, number):
    """Begins a value in Stet's binary format."""
    if number < 24:
        return bytes([kind + number])
    size = (number.bit_length() + 7) // 8
    return bytes([kind + 23 + size]) + number.to_bytes(size, "little")


def history(*steps):
    """Each step is a date or None, and a dict in which None stands for a value that's cleared."""
    parts = [b"HISTORY1\x81\x01\x9d", head(160, len(steps)), b"\x02\x2b\x08\x83\x10"]
    for date, updates in steps:
        parts.append(head(0, (date - datetime.date(1970, 1, 1)).days) if date else b"\xe0")
        parts.append(head(96, 2 * len(updates)))
        for tag, value in updates.items():
            update = b"\xc0\x6f\xce" if value is None else b"\xc1\x9c\xf0" + head(64, len(value)) + value
            parts.append(head(0, tag) + update)
    return {4051113061: b"".join(parts)}


def adjustment(centimeters):
    return b"Ac" + struct.pack(">q", centimeters * 10_000)
