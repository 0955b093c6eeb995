#!/usr/bin/env python3
"""Runs each command on a log of a million readings, which is written without the program."""
import os
import struct
import subprocess
import zlib
from pathlib import Path

COUNT = 1_000_000
TIME = "2027-01-06T08:30:00Z"
log = Path("log")


def run(*arguments):
    return subprocess.run([os.environ["PROGRAM"], log, *arguments], capture_output=True, text=True)


def record(at, number):
    payload = f'{{"tank":"reef","time":"{TIME}","values":[{{"name":"pH","number":"7.{number}"}}]}}'
    parts = struct.pack("<I", len(payload)), payload.encode()
    return b"".join(part + struct.pack("<I", zlib.crc32(part, at)) for part in parts)


def expect_refused(damaged, at):
    log.write_bytes(damaged)
    for arguments in [["check"], ["list"], ["add", "reef", "pH=7"]]:
        result = run(*arguments)
        assert result.returncode == 1 and result.stdout == ""
        assert f"damaged at byte {at}:" in result.stderr
        assert log.read_bytes() == damaged


data = bytearray(b"TANKLOG1")
for number in range(COUNT):
    if number == COUNT // 2:
        middle = len(data)
    data += record(len(data), number)

last = record(len(data), COUNT)
log.write_bytes(data + last[:-1])
assert run("check").stdout.startswith(f"ok: {COUNT} readings\nthe next add will trim")
assert run("add", "reef", f"pH=7.{COUNT}", "--time", TIME).stdout == f"synced reading {COUNT + 1}\n"
assert log.read_bytes() == data + last
assert run("list").stdout == "".join(f"{TIME}\treef\tpH=7.{n}\n" for n in range(COUNT + 1))

# The middle record is given the length that would make it end just where the file does.
struct.pack_into("<I", data, middle, len(data) - middle - 12)
expect_refused(data, middle)

# One reading that's about as large as a command line can be.
log.unlink()
tank, values = "t" * 100_000, [f"value{n}={n}" for n in range(20_000)]
assert run("add", tank, *values, "--time", TIME).returncode == 0
assert run("list").stdout == f"{TIME}\t{tank}\t{' '.join(values)}\n"

# Most of it goes missing, so that its length reaches past a thousand later readings.
data = bytearray(log.read_bytes())
end = len(data)
for number in range(1000):
    data += record(len(data), number)
expect_refused(data[:100] + data[end:], 8)
