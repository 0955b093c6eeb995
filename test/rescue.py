#!/usr/bin/env python3
"""Runs the rescue that README.md shows, as it's written there."""
import itertools
import re
import subprocess
import tempfile
from pathlib import Path

readme = (Path(__file__).parent.parent / "README.md").read_text(encoding="utf-8")
[rescue] = re.findall(r"^    \$ (.*damaged\.log.*)$", readme, re.MULTILINE)

NO_HARD_LINKS = "ln() { return 1; }; link() { return 1; }; "
OBSTACLES = {
    "nothing": lambda path: None,
    "a file": lambda path: path.write_text("older"),
    "a blank file": lambda path: path.touch(),
    "a folder": lambda path: path.mkdir(),
    "a link to the log": lambda path: path.symlink_to("tanks.log"),
    "a link to nothing": lambda path: path.symlink_to("nowhere"),
}


def state(path):
    if path.is_symlink():
        return path.readlink()
    if path.is_dir():
        return {inner.name: state(inner) for inner in path.iterdir()}
    return path.read_text()


# It either does the whole job or fails and changes nothing, and it never asks.
for obstacle, has_new_log, answer in itertools.product(OBSTACLES, [True, False], ["y\n", "n\n"]):
    folder = Path(tempfile.mkdtemp(dir="."))
    (folder / "tanks.log").write_text("damaged")
    if has_new_log:
        (folder / "new.log").write_text("salvaged")
    OBSTACLES[obstacle](folder / "damaged.log")

    can_go_on = obstacle == "nothing" and has_new_log
    expected = {"damaged.log": "damaged", "tanks.log": "salvaged"} if can_go_on else state(folder)
    command = ["sh", "-c", NO_HARD_LINKS + rescue]
    result = subprocess.run(command, cwd=folder, input=answer, capture_output=True, text=True)
    outcome = state(folder), result.returncode == 0, result.stderr
    assert outcome == (expected, can_go_on, ""), (obstacle, has_new_log, answer, outcome)
