#!/usr/bin/env python3
"""Holds Ctrl-C in the built program, $PROGRAM, and looks for the unsaved changes."""
import concurrent.futures
import json
import os
import select
import tempfile
import time

from terminals import press, start

CTRL_C = b"\x03"
LARGE = [["knit"] * 1200] * 600

# The rows of the file that's opened, if any, the keys that change it, and the rows after those.
CHARTS = {
    "small": (None, b"kkkff", [["knit"] * 3]),
    "typed": (None, b"1200k" + b"d" * 599 + b"ff", LARGE),
    "opened": (LARGE, b"ff", LARGE),
}


def read_for(keyboard, seconds):
    end, output = time.monotonic() + seconds, b""
    while (left := end - time.monotonic()) > 0 and select.select([keyboard], [], [], left)[0]:
        output += os.read(keyboard, 1 << 16)
    return output


def hold_ctrl_c(folder, chart, gap):
    """Changes the chart and holds Ctrl-C until the editor has ended. Returns what it printed."""
    opened, keys, _ = CHARTS[chart]
    if opened:
        with open(f"{folder}/a.lace", "w") as file:
            json.dump({"knitting": "flat", "rows": opened}, file)
    program, keyboard, terminal = start("a.lace", folder)
    try:
        press(keyboard, b"", b"all rows add up")
        if opened:
            os.remove(f"{folder}/a.lace")
        press(keyboard, keys, b"in the round")
        press(keyboard, CTRL_C, b"Unsaved")

        end, output = time.monotonic() + 60, b""
        while program.poll() is None:
            assert time.monotonic() < end, "it didn't end"
            os.write(keyboard, CTRL_C)
            output += read_for(keyboard, gap)
        return output + read_for(keyboard, 0.5)
    finally:
        program.kill()
        os.close(terminal)
        os.close(keyboard)


def check(case):
    """Returns what went wrong, if anything did."""
    chart, gap = case
    folder = tempfile.mkdtemp(dir=".")
    output = hold_ctrl_c(folder, chart, gap)
    if os.listdir(folder) != ["a.recovered-1.lace"]:
        return f"{case}: the folder has {os.listdir(folder)}"
    with open(f"{folder}/a.recovered-1.lace") as file:
        assert json.load(file) == {"knitting": "round", "rows": CHARTS[chart][2]}, case
    if b"the unsaved changes are in a.recovered-1.lace\r\n" not in output:
        return f"{case}: it ended with {output[-40:]}"


# Typing the large chart takes half a minute, so the other runs open it.
cases = [("typed", 0.033)] + [("opened", 0.033), ("small", 0.001)] * 5
with concurrent.futures.ThreadPoolExecutor(4) as pool:
    faults = [fault for fault in pool.map(check, cases) if fault]
assert not faults, "\n".join(faults)
