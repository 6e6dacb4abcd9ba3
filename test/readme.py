#!/usr/bin/env python3
"""Runs each example in README.md, and checks that it prints what's shown there."""

import os
import re
import shutil
import subprocess
from pathlib import Path

TOP = Path(__file__).parent / ".."

for folder in ["examples", "legacy"]:
    shutil.copytree(TOP / folder, folder)
os.mkdir("tmp")
os.symlink(os.environ["PROGRAM"], "tmp/main")  # This stands in for the first example.

# An example is an indented line between blank ones, and then its output, if it has any.
readme = (TOP / "README.md").read_text("utf-8")
build, *examples = re.findall(r"\n\n    ([^\n]+)(?:\n\n```text\n(.*?)```)?", readme, re.DOTALL)
assert build == ("stet build", "") and examples
for command, shown in examples:
    printed = subprocess.run(command, shell=True, capture_output=True, encoding="utf-8")
    assert (printed.stdout, printed.stderr) == (shown, ""), printed
