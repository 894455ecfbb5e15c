#!/usr/bin/env python3
"""Runs README.md's examples in order on $PROGRAM, and checks that they print what it shows."""
import os
import pathlib
import re
import shutil
import subprocess

PROJECT = pathlib.Path(__file__).resolve().parent.parent

# An example is a run of indented lines. A fenced block after it has its last command's output.
EXAMPLE = re.compile(r"\n\n((?:    .*\n)+)(?:\n```\n((?s:.*?))```)?")

shutil.copytree(PROJECT / "sample", "sample")
os.mkdir("tmp")
os.symlink(os.environ["PROGRAM"], "tmp/main")

examples = EXAMPLE.findall((PROJECT / "README.md").read_text(encoding="utf-8"))
assert examples
for commands, shown in examples:
    for command in commands.replace("\\\n", "").splitlines():
        if command.strip() != "stet build":
            printed = subprocess.check_output(command, shell=True, encoding="utf-8", timeout=120)

    assert printed == shown, (commands, printed)
