#!/usr/bin/env python3
"""Types a chart of 600 rounds of 1,200 knits into the built program, $PROGRAM, and holds Ctrl-C.

Run it in an empty folder. The tests' own build takes two minutes over the keys, so use `stet build`."""
import os
import sys

sys.path.append(os.path.join(os.path.dirname(__file__), "../test"))
from ctrl_c import check

fault = check(("typed", 0.033, "Ctrl-C", "Ctrl-C", True))
assert not fault, fault
