#!/usr/bin/env python3
"""Runs the README's commands as they're shown, and checks that they print what it says."""
import os
import re
import shlex
import textwrap
from pathlib import Path

from program import run

TOP = Path(__file__).resolve().parent.parent
BUILT = "tmp/parent-evening"

os.symlink(TOP / "examples", "examples")
os.mkdir("tmp")
printed, shown = "", 0
for indented in re.findall(r"(?:^    .*\n\n?)+", (TOP / "README.md").read_text("utf-8"), re.M):
    block = textwrap.dedent(indented).strip()
    if BUILT not in block:
        assert block in printed, f"the last command didn't print this:\n{block}"
        shown += 1
        continue

    for line in block.removeprefix(f"stet build -o {BUILT}\n").splitlines():
        command, _, saved_as = line.partition(" > ")
        name, *arguments = shlex.split(command)
        assert name == BUILT, line
        printed = run(*arguments).output
        if saved_as:
            Path(saved_as).write_text(printed, "utf-8")

assert shown > 0, "the README's examples weren't found"
