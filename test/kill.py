#!/usr/bin/env python3
"""Kills real writers at random moments, several at a time, and checks every confirmed reading."""
import os
import random
import subprocess
import time

PROGRAM = os.environ["PROGRAM"]
TIME = "2027-01-06T08:30:00Z"


def start_add(serial):
    command = [PROGRAM, "log", "add", "reef", f"serial={serial}", "--time", TIME]
    return subprocess.Popen(command, stdout=subprocess.PIPE, stderr=subprocess.PIPE, text=True)


confirmed = {}  # The serial number that each place in the log has to hold.


def finish(serial, writer, exit_codes):
    out, err = writer.communicate()
    assert writer.returncode in exit_codes, err
    if out or writer.returncode == 0:
        place = int(out.removeprefix("synced reading "))
        assert place not in confirmed, f"two readings were confirmed as number {place}"
        confirmed[place] = serial


started = time.monotonic()
finish(0, start_add(0), [0])
one_add = time.monotonic() - started

for first in range(1, 400, 4):
    writers = {serial: start_add(serial) for serial in range(first, first + 4)}
    for writer in writers.values():
        time.sleep(random.uniform(0, min(one_add, 0.05)))
        writer.kill()
    for serial, writer in writers.items():
        finish(serial, writer, [0, -9])

finish(999, start_add(999), [0])

lines = subprocess.check_output([PROGRAM, "log", "list"], text=True).splitlines()
assert len(set(lines)) == len(lines) == max(confirmed)
for place, serial in confirmed.items():
    assert lines[place - 1] == f"{TIME}\treef\tserial={serial}", (place, serial)
print(f"{len(confirmed)} readings were confirmed, and {len(lines)} are in the log")
