#!/usr/bin/env python3
"""Runs README.md's examples in order, and checks what they print. rescue.py runs the rescue."""
import os
import re
import subprocess
import textwrap
from pathlib import Path

readme = (Path(__file__).parent.parent / "README.md").read_text(encoding="utf-8")
examples = re.findall(r"^    \$ (?!.*damaged\.log)(.*)\n((?:    [^$].*\n)*)", readme, re.MULTILINE)
assert examples

Path("out").mkdir()
Path("out/tanklog").symlink_to(os.environ["PROGRAM"])
for command, shown in examples:
    printed = subprocess.getoutput(command)
    assert printed.splitlines() == textwrap.dedent(shown).splitlines(), (command, printed)
