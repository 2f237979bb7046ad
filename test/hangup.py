#!/usr/bin/env python3
"""Ends the built program, $PROGRAM, whatever it's doing, and looks for the unsaved changes."""
import concurrent.futures
import itertools
import json
import os
import signal
import termios
import time

from terminals import press, start

# This is large enough for a held key to get far ahead of the screen.
ROWS = [["knit"] * 1200] * 200

# Only a program that the terminal controls gets SIGHUP. Any other just finds its input closed.
ENDINGS = ["hangup", "closed", "SIGTERM", "SIGINT", "SIGQUIT"]
ACTIVITIES = ["editing", "asked", "behind", "stalled"]

# The editor has to wait for a stalled terminal however long that takes. It once gave up 5 seconds
# after a signal and lost the changes, so the terminal stays stalled for longer than that.
LONG_STALL = 7


def end_editor(name, ending, activity):
    """Changes the chart, and ends the editor without an answer from the knitter."""
    program, keyboard, terminal = start(f"{name}.lace", is_controlled=ending != "closed")
    try:
        press(keyboard, b"", b"all rows add up")
        press(keyboard, b"ff", b"in the round")
        if activity == "asked":
            press(keyboard, b"q", b"Unsaved")
        elif activity == "behind":
            # With no signal to stop it, the editor works through every key before it ends.
            os.write(keyboard, b"\x1b[A" * (20 if ending == "closed" else 1000))
        elif activity == "stalled":
            termios.tcflow(terminal, termios.TCOOFF)
            os.write(keyboard, b"\x1b[A")
        time.sleep(0.5)

        if ending.startswith("SIG"):
            program.send_signal(signal.Signals[ending])
            time.sleep(LONG_STALL if activity == "stalled" else 0.5)
        os.close(terminal)
        os.close(keyboard)
        assert program.wait(30) != 0, name
    finally:
        program.kill()


def check(case):
    """Returns the case's name if its changes were lost."""
    name = "-".join(case)
    original = json.dumps({"knitting": "flat", "rows": ROWS})
    with open(f"{name}.lace", "w") as file:
        file.write(original)
    end_editor(name, *case)

    with open(f"{name}.lace") as file:
        assert file.read() == original, name
    if not os.path.exists(f"{name}.recovered-1.lace"):
        return name
    with open(f"{name}.recovered-1.lace") as file:
        assert json.load(file) == {"knitting": "round", "rows": ROWS}, name


with concurrent.futures.ThreadPoolExecutor(4) as pool:
    lost = [name for name in pool.map(check, itertools.product(ENDINGS, ACTIVITIES)) if name]
assert not lost, f"the changes were lost: {lost}"
