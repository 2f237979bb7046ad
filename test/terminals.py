"""Runs the built program, $PROGRAM, on a terminal of its own."""
import fcntl
import os
import select
import struct
import subprocess
import sys
import termios
import time

TAKE_TERMINAL = (
    "import fcntl, os, sys, termios;"
    "fcntl.ioctl(0, termios.TIOCSCTTY, 0);"
    "os.execv(sys.argv[1], sys.argv[1:])"
)


def start(chart, folder=".", is_controlled=True):
    """Returns the program and both ends of its terminal, which signals only what it controls."""
    keyboard, terminal = os.openpty()
    fcntl.ioctl(terminal, termios.TIOCSWINSZ, struct.pack("4H", 60, 200, 0, 0))
    command = [os.path.abspath(os.environ["PROGRAM"]), chart]
    if is_controlled:
        command = [sys.executable, "-c", TAKE_TERMINAL] + command
    program = subprocess.Popen(
        command, cwd=folder, stdin=terminal, stdout=terminal, stderr=terminal, start_new_session=True
    )
    return program, keyboard, terminal


def press(keyboard, keys, expected):
    """Types the keys, and reads the screen until the text is drawn and nothing more comes.

    Returns how many seconds the text took to appear."""
    began, screen = time.monotonic(), b""
    os.write(keyboard, keys)
    while expected not in screen:
        assert select.select([keyboard], [], [], 60)[0], f"it didn't show {expected}"
        screen += os.read(keyboard, 1 << 16)
    seconds = time.monotonic() - began

    while select.select([keyboard], [], [], 0.5)[0]:
        os.read(keyboard, 1 << 16)
    return seconds
