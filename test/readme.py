#!/usr/bin/env python3
"""Runs the example in README.md with the built program, $PROGRAM, and checks what it's said to print."""
import os
import pathlib
import re
import shutil
import subprocess

project = pathlib.Path(__file__).resolve().parent.parent
blocks = dict(re.findall(r"```(\w+)\n(.*?)```", (project / "README.md").read_text("utf-8"), re.S))
shutil.copytree(project / "example", "example")
os.mkdir("out")
os.symlink(os.environ["PROGRAM"], "out/frost")

result = subprocess.run(["sh", "-ec", blocks["sh"]], capture_output=True, text=True)
assert (result.returncode, result.stderr, result.stdout) == (0, "", blocks["csv"]), result
