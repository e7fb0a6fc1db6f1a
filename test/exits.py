#!/usr/bin/env python3
"""Checks the built program's exit codes, and what it says with each."""
import os

from program import run

with open("in", "w") as file:
    file.write("evening, 17:00-18:00\nslot, 10\n")
assert "0 requests" in run("in").output

if os.access("/dev/full", os.W_OK):
    with open("/dev/full", "w") as full:
        assert "the output is incomplete" in run("in", stdout=full, exit_code=3).errors

with open("in", "a") as file:
    file.write("slot, 5\n")
assert "line 3" in run("in", exit_code=1).errors

assert "no such file or folder" in run("missing", exit_code=2).errors

usage = run("--help").output
assert "usage" in usage and "12-hour" in usage
