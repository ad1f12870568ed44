#!/usr/bin/env python3
# Runs the first job in README.md, and checks that its notes and its checklist are as shown there.
import os
import pathlib
import re
import shlex
import subprocess
import textwrap

project = pathlib.Path(__file__).resolve().parent.parent
readme = (project / "README.md").read_text(encoding="utf-8")
section = readme.split("## A first job\n")[1].split("\n## ")[0]
blocks = re.findall(r"^    .*\n(?:\n?    .*\n)*", section, re.MULTILINE)
notes, commands, checklist = (textwrap.dedent(block) for block in blocks)

_, path, *parts = shlex.split(commands.splitlines()[-1])
assert (project / path).read_text(encoding="utf-8") == notes

command = [os.environ["PROGRAM"], project / path, *parts]
printed = subprocess.run(command, check=True, capture_output=True, encoding="utf-8").stdout
assert printed == checklist, printed
