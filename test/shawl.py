#!/usr/bin/env python3
"""Opens a very large shawl in the built program, $PROGRAM, edits it, saves it and exports it.

Then it boxes every row, and does the last two again. Last, it exports many copies of a wide row."""
import json
import os
import random
import re

from terminals import press, start

ROWS = 600
COPIES = 100
RIGHT_SIDE = {"knit": "k", "purl": "p", "yarn_over": "yo", "right_decrease": "k2tog"}
WRONG_SIDE = {"knit": "p", "purl": "k", "yarn_over": "yo", "right_decrease": "p2tog"}


def triangle():
    """Returns rows that each add two stitches around a random motif, and add up."""
    rng = random.Random(1)
    pieces = [["knit"], ["knit"], ["purl"], ["yarn_over", "right_decrease"]]
    rows = []
    for row in range(ROWS):
        loops = 5 + 2 * row
        motif = sum((rng.choice(pieces) * rng.randint(1, 4) for _ in range(rng.randint(1, 20))), [])
        times, rest = divmod(loops, len(motif))
        rows.append(["yarn_over"] + motif * times + ["knit"] * rest + ["yarn_over"])
    return rows


def unfold(words):
    words = re.sub(r"\b([kp])(\d+)\b", lambda run: ", ".join([run[1]] * int(run[2])), words)
    words = words.replace("twice", "2 times")
    for repeat in (r"\((.*?)\) (\d+) times", r"\[(.*?)\] (\d+) times"):
        words = re.sub(repeat, lambda group: ", ".join([group[1]] * int(group[2])), words)
    return words.split(", ")


def timed(keys, expected):
    print(f"{keys[:12]}: {press(keyboard, keys, expected):.3f} s")


# The chart is outside the working folder, where only its own name may be written.
rows = triangle()
os.mkdir("work")
with open("shawl.lace", "w") as file:
    json.dump({"knitting": "flat", "rows": rows}, file)

program, keyboard, terminal = start("../shawl.lace", "work")
os.close(terminal)
try:
    timed(b"", b"all rows add up")
    timed(b"999\x1b[A600\x1b[D", b"600")
    timed(b"i" + b"p" * 20, b"flagged")
    timed(b"u" * 20 + b"\rs", b"Saved")
    timed(b"e\r", b"Exported")
    timed(b"(3\x1b[DbBS\x15boxed.lace\r", b"Saved")
    timed(b"e\r", b"Exported")

    # Only changed cells are drawn, so wait for the dialog, when the last "Exported" has gone.
    timed(b"\x1b[B" + b"d" * COPIES + b"e", b"Export")
    timed(b"\x15copies.txt\r", b"Exported")
    os.write(keyboard, b"qy")  # The copies are left unsaved.
    try:
        while os.read(keyboard, 1 << 16):
            pass
    except OSError:
        pass  # On Linux, this is how a read says that the program has closed the terminal.
    assert program.wait(30) == 0
finally:
    program.kill()

rows.append(["knit"] * len(rows[-1]))
with open("shawl.lace") as file:
    assert json.load(file) == {"knitting": "flat", "rows": rows}

with open("work/shawl.txt") as file:
    text = file.read()
written = re.findall(r"^Row \d+ \((RS|WS)\): (.*)\. \(([\d,]+) sts\)$", text, re.MULTILINE)
assert "!!" not in text and len(written) == len(rows)
for index, (row, (side, words, count)) in enumerate(zip(rows, written)):
    if index % 2 == 0:
        assert (side, unfold(words)) == ("RS", [RIGHT_SIDE[stitch] for stitch in row]), index
    else:
        assert (side, unfold(words)) == ("WS", [WRONG_SIDE[stitch] for stitch in row[::-1]]), index
    assert count == f"{len(row):,}"

with open("work/boxed.lace") as file:
    boxes = [{"start": 0, "end": 3}] * len(rows)
    assert json.load(file) == {"knitting": "flat", "rows": rows, "boxes": boxes}

with open("work/boxed.txt") as file:
    written = re.findall(r"^Row .*", file.read(), re.MULTILINE)
assert len(written) == len(rows)
for index, (row, words) in enumerate(zip(rows, written)):
    needed = sum({"yarn_over": 0, "right_decrease": 2}.get(stitch, 1) for stitch in row[:3])
    assert f"(3 sts per repeat + {len(row) - 3:,})" in words, index
    assert (f"repeat needs {needed} " in words) == (index > 0 and needed != 3), index

# The first copy is on the other side, so it's written out too.
with open("work/copies.txt") as file:
    references = re.findall(r"^Row (\d+) \(.S\): same as row (\d+)\. ", file.read(), re.MULTILINE)
assert references == [(f"{ROWS + copy}", f"{ROWS + copy % 2}") for copy in range(2, COPIES + 1)]
