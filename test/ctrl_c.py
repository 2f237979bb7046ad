#!/usr/bin/env python3
"""Stops the built program, $PROGRAM, again and again, as a held Ctrl-C does, and looks for the
unsaved changes."""
import concurrent.futures
import dataclasses
import itertools
import json
import os
import select
import signal
import tempfile
import termios
import time

from terminals import press, start

KEYS = {"Ctrl-C": b"\x03", "Ctrl-Z": b"\x1a", "Ctrl-\\": b"\x1c"}
SIGNALS = ["SIGINT", "SIGTERM", "SIGHUP", "SIGQUIT"]
LARGE = [["knit"] * 1200] * 600


@dataclasses.dataclass(kw_only=True)
class Chart:
    opened: list | None = None  # The rows of the file that's opened, if there is one.
    keys: bytes  # These change the chart, and end by putting it in the round.
    rows: list  # The rows after that.


CHARTS = {
    "small": Chart(keys=b"kkkff", rows=[["knit"] * 3]),
    "typed": Chart(keys=b"1200k" + b"d" * 599 + b"ff", rows=LARGE),
    "opened": Chart(opened=LARGE, keys=b"ff", rows=LARGE),
}


@dataclasses.dataclass(kw_only=True)
class Case:
    chart: str
    first: str = "Ctrl-C"  # The key or signal that stops the editor.
    held: str = "Ctrl-C"  # The one that's then sent again and again.
    seconds_apart: float
    can_write: bool = True  # If not, the working folder is removed first.


def read_for(keyboard, seconds):
    end, output = time.monotonic() + seconds, b""
    while (left := end - time.monotonic()) > 0 and select.select([keyboard], [], [], left)[0]:
        output += os.read(keyboard, 1 << 16)
    return output


def send(program, keyboard, stop):
    if stop in KEYS:
        os.write(keyboard, KEYS[stop])
    else:
        program.send_signal(signal.Signals[stop])


def stop_editor(folder, case):
    """Changes the chart, and stops the editor until it has ended. Returns what it printed."""
    chart = CHARTS[case.chart]
    if chart.opened:
        with open(f"{folder}/a.lace", "w") as file:
            json.dump({"knitting": "flat", "rows": chart.opened}, file)
    program, keyboard, terminal = start("a.lace", folder)
    try:
        press(keyboard, b"", b"all rows add up")
        if chart.opened:
            os.remove(f"{folder}/a.lace")
        press(keyboard, chart.keys, b"in the round")
        press(keyboard, KEYS["Ctrl-C"], b"Unsaved")
        if not case.can_write:
            os.rmdir(folder)

        send(program, keyboard, case.first)
        end, output = time.monotonic() + 60, b""
        while program.poll() is None:
            assert time.monotonic() < end, "it didn't end"
            send(program, keyboard, case.held)
            output += read_for(keyboard, case.seconds_apart)
        modes = termios.tcgetattr(terminal)[3]
        assert modes & termios.ECHO and modes & termios.ISIG, "the terminal wasn't put back"
        return output + read_for(keyboard, 0.5)
    finally:
        program.kill()
        os.close(terminal)
        os.close(keyboard)


def check(case):
    """Returns what went wrong, if anything did."""
    changed = {"knitting": "round", "rows": CHARTS[case.chart].rows}
    folder = tempfile.mkdtemp(dir=".")
    output = stop_editor(folder, case)
    if not case.can_write:
        printed = json.dumps(changed, separators=(",", ":")).encode()
        is_whole = printed + b"\r\nlace: the chart is printed above" in output
        return None if is_whole else f"{case}: the chart wasn't printed whole"

    if os.listdir(folder) != ["a.recovered-1.lace"]:
        return f"{case}: the folder has {os.listdir(folder)}"
    with open(f"{folder}/a.recovered-1.lace") as file:
        assert json.load(file) == changed, case
    if b"the unsaved changes are in a.recovered-1.lace\r\n" not in output:
        return f"{case}: it ended with {output[-40:]}"


if __name__ == "__main__":
    # Typing the large chart is left to slow/ctrl_c_typed.py.
    cases = [Case(chart="opened", seconds_apart=0.033), Case(chart="small", seconds_apart=0.001)] * 5

    # However the editor is first stopped, nothing that follows may cut the rescue short.
    pairs = [("Ctrl-C", held) for held in [*KEYS, *SIGNALS]] + [(first, "Ctrl-C") for first in SIGNALS]
    for (first, held), can_write in itertools.product(pairs, [True, False]):
        cases.append(
            Case(chart="opened", first=first, held=held, seconds_apart=0.001, can_write=can_write)
        )

    with concurrent.futures.ThreadPoolExecutor(4) as pool:
        faults = [fault for fault in pool.map(check, cases) if fault]
    assert not faults, "\n".join(faults)
