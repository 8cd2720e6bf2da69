#!/usr/bin/env python3
"""Runs each example in README.md that begins with "$ ", and checks that it prints what's shown."""
import os
import pathlib
import re
import subprocess
import textwrap

project = pathlib.Path(__file__).resolve().parent.parent
readme = (project / "README.md").read_text()

# What's printed is the rest of the indented block, which can have empty lines.
examples = re.findall(r"^    \$ (.*)\n((?:    .*\n|\n(?=    ))*)", readme, re.MULTILINE)
assert examples
for command, shown in examples:
    words = [os.environ["PROGRAM"] if word == "tmp/main" else word for word in command.split()]
    done = subprocess.run(words, cwd=project, capture_output=True, text=True)
    assert (done.stdout, done.stderr) == (textwrap.dedent(shown), ""), (command, done)
