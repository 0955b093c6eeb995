#!/usr/bin/env python3
"""Runs each command on a log of a million readings, which is written without the program."""
import os
import signal
import struct
import subprocess
import time
from pathlib import Path

from records import TIME, record

COUNT = 1_000_000
log, out = Path("log"), Path("chart.csv")


def run(*arguments):
    command = [os.environ["PROGRAM"], log, *arguments]
    return subprocess.run(command, capture_output=True, text=True, timeout=60)


def has_partial_table():
    try:
        return any(draft.stat().st_size > 0 for draft in Path().glob(f".{out}.*"))
    except FileNotFoundError:
        return False  # It has just been renamed.


def start_export():
    """Returns once some export has written a part of its table."""
    export = subprocess.Popen([os.environ["PROGRAM"], log, "export", out], stdout=subprocess.DEVNULL)
    while export.poll() is None and not has_partial_table():
        pass
    return export


def expect_refused(damaged, at):
    log.write_bytes(damaged)
    for arguments in [["check"], ["list"], ["export"], ["add", "reef", "pH=7"]]:
        result = run(*arguments)
        assert result.returncode == 1 and result.stdout == ""
        assert f"damaged at byte {at}:" in result.stderr
        assert log.read_bytes() == damaged


data = bytearray(b"TANKLOG1")
for number in range(COUNT):
    if number == COUNT // 2:
        middle = len(data)
    data += record(len(data), number)

last = record(len(data), COUNT)
log.write_bytes(data + last[:-1])
assert run("check").stdout.startswith(f"ok: {COUNT} readings\nthe next add will trim")
assert run("add", "reef", f"pH=7.{COUNT}", "--time", TIME).stdout == f"synced reading {COUNT + 1}\n"
assert log.read_bytes() == data + last
assert run("list").stdout == "".join(f"{TIME}\treef\tpH=7.{n}\n" for n in range(COUNT + 1))

table = "time,tank,pH\n" + "".join(f"{TIME},reef,7.{n}\n" for n in range(COUNT + 1))
assert run("export").stdout == table
assert run("export", out).stdout == f"exported {COUNT + 1} readings\n"
assert out.read_text() == table

# A table is replaced in seconds, even one so long and full of braces that salvage would take hours.
out.write_text("time,tank,pH\n" + f"{TIME},{'{reef}' * 35},7\n" * COUNT)
assert run("export", out).returncode == 0 and out.read_text() == table

# One reading at its far end makes it a log.
out.write_bytes(table.encode() + last)
assert run("export", out).returncode == 3 and out.read_bytes() == table.encode() + last

# An export is killed once it has written a part of the new table. The next clears that away.
out.write_text("old")
export = start_export()
export.kill()
export.wait()
assert out.read_text() in ("old", table)
assert run("export", out).returncode == 0 and not has_partial_table()

# So it does if that one overlapped another, which still finishes.
first = start_export()
first.send_signal(signal.SIGSTOP)
second = start_export()
deadline = time.monotonic() + 3
while len(list(Path().glob(".*"))) < 2 and time.monotonic() < deadline:
    time.sleep(0.001)
second.kill()
second.wait()
first.send_signal(signal.SIGCONT)
assert first.wait() == 0 and out.read_text() == table
assert run("export", out).returncode == 0 and list(Path().glob(".*")) == []

# The middle record is given the length that would make it end just where the file does.
struct.pack_into("<I", data, middle, len(data) - middle - 12)
expect_refused(data, middle)

# One reading that's about as large as a command line can be.
log.unlink()
tank, values = "t" * 100_000, [f"value{n}={n}" for n in range(20_000)]
assert run("add", tank, *values, "--time", TIME).returncode == 0
assert run("list").stdout == f"{TIME}\t{tank}\t{' '.join(values)}\n"

# Most of it goes missing, so that its length reaches past a thousand later readings.
data = bytearray(log.read_bytes())
end = len(data)
for number in range(1000):
    data += record(len(data), number)
expect_refused(data[:100] + data[end:], 8)

# Undamaged, it gives each of those readings 20,000 empty cells.
log.write_bytes(data)
names, numbers = zip(*(value.split("=") for value in values))
assert run("export", out).returncode == 0
assert out.read_text().splitlines() == [
    f"time,tank,{','.join(names)},pH",
    f"{TIME},{tank},{','.join(numbers)},",
    *(f"{TIME},reef,{',' * len(names)}7.{number}" for number in range(1000)),
]
