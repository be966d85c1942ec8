#!/usr/bin/env python3
"""Runs README.md's examples on the built program, $PROGRAM. A command has to print what's shown below
it, where a line with just … stands for any lines. A station has to be accepted."""
import os
import re
import subprocess
import textwrap
from pathlib import Path

PROJECT = Path(__file__).resolve().parent.parent


def run(arguments, text=None):
    command = [os.environ["PROGRAM"], *arguments]
    return subprocess.run(command, input=text, cwd=PROJECT, stdout=subprocess.PIPE, encoding="utf-8", check=True)


readme = (PROJECT / "README.md").read_text(encoding="utf-8")
examples = [textwrap.dedent(block) for block in re.findall(r"^    .*\n(?:\n?    .*\n)*", readme, re.MULTILINE)]
assert examples

for example in examples:
    if not example.startswith("$ "):
        run(["-", "--budget", "40000"], example)
        continue

    command, shown = example.split("\n", 1)
    _, program, *arguments = command.split()
    report = run(arguments).stdout
    assert program == "out/faulttree", command
    assert re.fullmatch(r"(?:.*\n)+".join(map(re.escape, shown.split("…\n"))), report), f"{command}\n{report}"
