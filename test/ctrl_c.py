#!/usr/bin/env python3
"""Stops the built program, $PROGRAM, again and again, as a held Ctrl-C does, and looks for the
unsaved changes."""
import concurrent.futures
import itertools
import json
import os
import select
import signal
import tempfile
import termios
import time

from terminals import press, start

KEYS = {"Ctrl-C": b"\x03", "Ctrl-Z": b"\x1a", "Ctrl-\\": b"\x1c"}
SIGNALS = ["SIGINT", "SIGTERM", "SIGHUP", "SIGQUIT"]
LARGE = [["knit"] * 1200] * 600

# The rows of the file that's opened, if any, the keys that change it, and the rows after those.
CHARTS = {
    "small": (None, b"kkkff", [["knit"] * 3]),
    "typed": (None, b"1200k" + b"d" * 599 + b"ff", LARGE),
    "opened": (LARGE, b"ff", LARGE),
}


def read_for(keyboard, seconds):
    end, output = time.monotonic() + seconds, b""
    while (left := end - time.monotonic()) > 0 and select.select([keyboard], [], [], left)[0]:
        output += os.read(keyboard, 1 << 16)
    return output


def send(program, keyboard, stop):
    if stop in KEYS:
        os.write(keyboard, KEYS[stop])
    else:
        program.send_signal(signal.Signals[stop])


def stop_editor(folder, chart, gap, first, held, can_write):
    """Changes the chart, and stops the editor until it has ended. Returns what it printed."""
    opened, keys, _ = CHARTS[chart]
    if opened:
        with open(f"{folder}/a.lace", "w") as file:
            json.dump({"knitting": "flat", "rows": opened}, file)
    program, keyboard, terminal = start("a.lace", folder)
    try:
        press(keyboard, b"", b"all rows add up")
        if opened:
            os.remove(f"{folder}/a.lace")
        press(keyboard, keys, b"in the round")
        press(keyboard, KEYS["Ctrl-C"], b"Unsaved")
        if not can_write:
            os.rmdir(folder)

        send(program, keyboard, first)
        end, output = time.monotonic() + 60, b""
        while program.poll() is None:
            assert time.monotonic() < end, "it didn't end"
            send(program, keyboard, held)
            output += read_for(keyboard, gap)
        modes = termios.tcgetattr(terminal)[3]
        assert modes & termios.ECHO and modes & termios.ISIG, "the terminal wasn't put back"
        return output + read_for(keyboard, 0.5)
    finally:
        program.kill()
        os.close(terminal)
        os.close(keyboard)


def check(case):
    """Returns what went wrong, if anything did."""
    chart, _, _, _, can_write = case
    changed = {"knitting": "round", "rows": CHARTS[chart][2]}
    folder = tempfile.mkdtemp(dir=".")
    output = stop_editor(folder, *case)
    if not can_write:
        printed = json.dumps(changed, separators=(",", ":")).encode()
        is_whole = printed + b"\r\nlace: the chart is printed above" in output
        return None if is_whole else f"{case}: the chart wasn't printed whole"

    if os.listdir(folder) != ["a.recovered-1.lace"]:
        return f"{case}: the folder has {os.listdir(folder)}"
    with open(f"{folder}/a.recovered-1.lace") as file:
        assert json.load(file) == changed, case
    if b"the unsaved changes are in a.recovered-1.lace\r\n" not in output:
        return f"{case}: it ended with {output[-40:]}"


if __name__ == "__main__":
    # Typing the large chart is left to slow/ctrl_c_typed.py.
    held_down = [("opened", 0.033), ("small", 0.001)] * 5
    cases = [(chart, gap, "Ctrl-C", "Ctrl-C", True) for chart, gap in held_down]

    # However the editor is first stopped, nothing that follows may cut the rescue short.
    pairs = [("Ctrl-C", held) for held in [*KEYS, *SIGNALS]] + [(first, "Ctrl-C") for first in SIGNALS]
    for (first, held), can_write in itertools.product(pairs, [True, False]):
        cases.append(("opened", 0.001, first, held, can_write))

    with concurrent.futures.ThreadPoolExecutor(4) as pool:
        faults = [fault for fault in pool.map(check, cases) if fault]
    assert not faults, "\n".join(faults)
