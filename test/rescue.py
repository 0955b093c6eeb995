#!/usr/bin/env python3
"""Runs the rescue that README.md shows, as it's written there."""
import re
import subprocess
import tempfile
from pathlib import Path

readme = (Path(__file__).parent.parent / "README.md").read_text(encoding="utf-8")
[rescue] = re.findall(r"^    \$ (.*damaged\.log.*)$", readme, re.MULTILINE)
for new, old in re.findall(r"use `(.*?)` in place of `(.*?)`", readme):
    rescue = rescue.replace(old, new)

folder = Path(tempfile.mkdtemp(dir="."))
before = {"tanks.log": "damaged", "new.log": "salvaged", "damaged.log": "older"}
for name, text in before.items():
    (folder / name).write_text(text)
subprocess.run(["sh", "-c", rescue], cwd=folder, input="n\n", text=True)
after = {path.name: path.read_text() for path in folder.iterdir()}
assert after == before, after
