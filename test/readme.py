#!/usr/bin/env python3
"""Runs the example in README.md, and checks that it prints what's shown there."""
import os
import pathlib
import re
import subprocess

readme = (pathlib.Path(__file__).resolve().parent.parent / "README.md").read_text()
commands, shown = re.search(r"```bash\n(.*?)```.*?```text\n(.*?)```", readme, re.DOTALL).groups()
os.mkdir("out")
os.symlink(os.environ["PROGRAM"], "out/bigtree")
printed = subprocess.check_output(["bash", "-ec", commands], text=True)
assert printed == shown, printed
