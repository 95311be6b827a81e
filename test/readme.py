#!/usr/bin/env python3
"""Each command in README.md's example prints just what's shown there."""
import os
import pathlib
import re
import subprocess
import textwrap

readme = (pathlib.Path(__file__).parent.parent / "README.md").read_text(encoding="utf-8")
steps = re.findall(r"^    \$ (.*)\n((?:    [^$].*\n)*)", readme, re.MULTILINE)
assert steps

os.symlink(os.environ["PROGRAM"], "editlog")
os.environ["PATH"] = os.getcwd() + os.pathsep + os.environ["PATH"]
for command, shown in steps:
    printed = subprocess.check_output(command, shell=True, text=True)
    assert printed == textwrap.dedent(shown), (command, printed)
