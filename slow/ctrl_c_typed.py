#!/usr/bin/env python3
"""Types a chart of 600 rounds of 1,200 knits into the built program, and holds Ctrl-C.

It's too slow for the gate, whose build takes two minutes over the keys. Run it by hand:

    stet build && slow/ctrl_c_typed.py

It runs tmp/main, unless PROGRAM names another build."""
import os
import pathlib
import sys
import tempfile

PROJECT = pathlib.Path(__file__).resolve().parent.parent
sys.path.append(str(PROJECT / "test"))
from ctrl_c import Case, check

program = os.path.abspath(os.environ.get("PROGRAM", PROJECT / "tmp/main"))
if not os.path.exists(program):
    sys.exit(f"{program} isn't there. Run `stet build` first.")
os.environ["PROGRAM"] = program

with tempfile.TemporaryDirectory() as folder:
    os.chdir(folder)
    fault = check(Case(chart="typed", seconds_apart=0.033))
assert not fault, fault
