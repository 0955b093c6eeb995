#!/usr/bin/env python3
"""Salvages a million readings that are damaged in a thousand places, and 100 MB of awkward junk."""
import os
import random
import struct
import subprocess
from pathlib import Path

from records import payload, record

COUNT = 1_000_000
JUNK_SIZE = 100_000_000
log, new = Path("log"), Path("new")
rng = random.Random(1)


def counted(count, noun):
    return f"{count} {noun}{'' if count == 1 else 's'}"


def expect_salvage(damaged, report, expected):
    log.write_bytes(damaged)
    # It takes seconds. A search that's quadratic would take hours.
    command = [os.environ["PROGRAM"], log, "salvage", new]
    result = subprocess.run(command, capture_output=True, text=True, timeout=60)
    assert (result.returncode, result.stdout.splitlines()) == (0, report), result.stderr
    assert new.read_bytes() == expected
    assert log.read_bytes() == damaged
    new.unlink()


# Every thousandth record is cut out, or has a bit flipped, or has bytes taken out or put in.
damaged, expected = bytearray(b"TANKLOG1"), bytearray(b"TANKLOG1")
at, kept, report = 8, 0, []
for number in range(COUNT):
    whole = record(at, number)
    at += len(whole)
    if number % 1000 != 500:
        damaged += whole
        expected += record(len(expected), number)
        kept += 1
        continue

    split = rng.randrange(10, len(whole) - 10)
    head, byte, tail = whole[:split], whole[split], whole[split + 1 :]
    left = rng.choice([b"", head + bytes([byte ^ 4]) + tail, head + tail, head + b"xyz" + tail])
    what = f"skipped {counted(len(left), 'byte')}" if left else "bytes missing"
    report.append(f"{what} at byte {len(damaged)}, after {kept} readings")
    damaged += left

expect_salvage(damaged, report + [f"salvaged {kept} readings"], expected)

# Most of these are full of lengths that fit in the file, and of what looks like JSON.
first = record(8, 0)
second = record(8 + len(first), 1)
for pattern in [
    rng.randbytes(JUNK_SIZE),
    b"\0",
    b"\2",
    b"\n",
    b"{\0\0\0",
    b"\2\0\0\0....{}",
    struct.pack("<I", 50_000_013) + b'....{"tank":"7"}]}...',
    payload(0) + b"\n",
    first[:-1] + b"?",
]:
    junk = (pattern * (JUNK_SIZE // len(pattern) + 1))[:JUNK_SIZE]
    skipped = f"skipped {JUNK_SIZE} bytes at byte {8 + len(first)}, after 1 reading"
    damaged = b"TANKLOG1" + first + junk + second
    expect_salvage(damaged, [skipped, "salvaged 2 readings"], b"TANKLOG1" + first + second)
