#!/usr/bin/env python3
"""Closes the terminal under the built program, $PROGRAM, and looks for the unsaved changes."""
import fcntl
import json
import os
import pty
import select
import struct
import subprocess
import termios
import time


def take_terminal():
    fcntl.ioctl(0, termios.TIOCSCTTY, 0)


def close_terminal(name, keys, expected, gets_signal, held=b""):
    """Types the keys, closes the terminal once the text is drawn, and returns what's recovered."""
    keyboard, terminal = pty.openpty()
    fcntl.ioctl(terminal, termios.TIOCSWINSZ, struct.pack("4H", 60, 200, 0, 0))
    program = subprocess.Popen(
        [os.path.abspath(os.environ["PROGRAM"]), f"{name}.lace"],
        stdin=terminal,
        stdout=terminal,
        stderr=terminal,
        start_new_session=True,
        preexec_fn=take_terminal if gets_signal else None,
    )
    os.close(terminal)
    try:
        for typed, text in [(b"", b"all rows add up"), (keys, expected)]:
            os.write(keyboard, typed)
            screen = b""
            while text not in screen:
                assert select.select([keyboard], [], [], 30)[0], f"it didn't show {text}"
                screen += os.read(keyboard, 1 << 16)
        if held:
            os.write(keyboard, held)
            time.sleep(0.5)
        os.close(keyboard)
        assert program.wait(30) != 0
    finally:
        program.kill()

    with open(f"{name}.recovered-1.lace") as file:
        return json.load(file)


# Only a program that the terminal controls gets SIGHUP. Any other just finds its input closed.
chart = {"knitting": "round", "rows": [["knit", "yarn_over"]]}
for gets_signal in (True, False):
    assert close_terminal(f"editing-{gets_signal}", b"koff", b"in the round", gets_signal) == chart
    assert close_terminal(f"asked-{gets_signal}", b"koffq", b"Unsaved", gets_signal) == chart
    assert not any(os.path.exists(f"{name}-{gets_signal}.lace") for name in ("editing", "asked"))

# A held arrow gets far ahead of the screen on a large chart.
rows = [["knit"] * 1200] * 200
with open("busy.lace", "w") as file:
    json.dump({"knitting": "flat", "rows": rows}, file)
busy = close_terminal("busy", b"ff", b"in the round", True, held=b"\x1b[A" * 1000)
assert busy == {"knitting": "round", "rows": rows}
