# Lace
Lace is an editor for knitting charts that runs in a terminal. You place stitches with single keys,
and it writes the instructions beside the chart as you go. It follows every loop from row to row, so
it can flag a row that doesn't add up before anyone has spent hours knitting it.

To build the editor and begin a chart named leaf.lace, run these commands in this folder. If that file
is already there, the editor opens it. You need a terminal that shows Unicode.

    stet build
    tmp/main leaf.lace

## A first chart
Each key places a stitch: `k` is a knit, `o` is a yarn over, and `/`, `\` and `a` are decreases. A
number places that many of the next stitch, and what you type between `(` and `)` is placed twice.
Enter adds a plain row, and what you type next goes over it.

Type these four lines. Press Enter twice after each of the first two, and once after the third.

    k(o\3k/ok)
    k(ko\k/okk)
    k(kkoao3k)
    /

That last decrease has no yarn over to make up for it, so its row is flagged. On a terminal of 80 by
24, you see this:

     leaf.lace*  flat, RS first  overwrite                          ! 1 row flagged
                                                        ╭ Instructions ────────────╮
                                                        │  work flat.              │
                                                        │Row 1 (RS): (k1, yo,      │
                                                        │  ssk, k3, k2tog, yo)     │
                                                        │  twice, k1. (17 sts)     │
                                                        │Row 2 (WS): p17. (17      │
                                                        │  sts)                    │
                                                        │Row 3 (RS): (k2, yo,      │
                                                        │  ssk, k1, k2tog, yo, k1) │
                                                        │  twice, k1. (17 sts)     │
                                                        │Row 4 (WS): p17. (17      │
                                                        │  sts)                    │
                                                        │Row 5 (RS): (k3, yo,      │
    ‹ · · · · · · · · · · · · · · · / !  6→   18     17 │  cdd, yo, k2) twice, k1. │
    ‹ · · ○ ▲ ○ · · · · · ○ ▲ ○ · · ·    5←   17     17 │  (17 sts)                │
    ‹ · · · · · · · · · · · · · · · ·    4→   17     17 │Row 6 (WS): p16, p2tog.   │
    ‹ · ○ / · \ ○ · · · ○ / · \ ○ · ·    3←   17     17 │  (17 sts) !! This row    │
    ‹ · · · · · · · · · · · · · · · ·    2→   17     17 │  needs 18 loops, but the │
    ‹ ○ / · · · \ ○ · ○ / · · · \ ○ ·    1←   17     17 │  row below leaves 17.    │
       15        10         5       1  row  uses leaves ╰──────────────────────────╯
    ! Row 6 needs 18 loops, but the row below leaves 17.
     k · knit  p – purl  o ○ yarn over  / / k2tog  \ \ ssk  a ▲ cdd
     ? all keys  Enter new row  u undo  s save  O open  e export  q quit

The `‹` marks a row that goes on past the edge, and Tab hides the instructions to make room. Press `u`
to undo the last stitch, and the flag goes away. Move onto a ▲ with the arrows, and everything that it
grew from lights up.

Now press `s` to save the chart as leaf.lace. Press `e` and then Enter to export the instructions to
leaf.txt, and `q` to quit. The export has these lines, and then explains each abbreviation:

    Cast on 17 stitches, and work flat.

    Row 1 (RS): (k1, yo, ssk, k3, k2tog, yo) twice, k1. (17 sts)
    Row 2 (WS): p17. (17 sts)
    Row 3 (RS): (k2, yo, ssk, k1, k2tog, yo, k1) twice, k1. (17 sts)
    Row 4 (WS): p17. (17 sts)
    Row 5 (RS): (k3, yo, cdd, yo, k2) twice, k1. (17 sts)
    Row 6 (WS): p17. (17 sts)

You can export a chart that has flagged rows too. The text then begins with a warning, and each of
those rows carries its own.

## One chart for every width
Box the pattern repeat, and the instructions say "rep from *". Type `(`, then the repeat's stitches
or Left over them, and then `b`. For example, type `kk(o\kkbk` and press Enter:

    ·[· · · ·]· ·    2→    7      7
    ·[· · \ ○]· ·    1←    7      7

    Cast on a multiple of 4 stitches plus 3, and work flat.
    Row 1 (RS): k2, *yo, ssk, k2; rep from * to last st, k1. (4 sts per repeat + 3)
    Row 2 (WS): p to end. (4 sts per repeat + 3)

A row has one box at most, which is worked at least once. The box moves with its stitches as you edit,
and grows or shrinks if you insert or erase inside it. A stitch that's inserted at either edge is
outside it, and erasing all its cells removes it. `d` copies the box with its row, and Enter boxes the
cells that come from it. With the cursor in a box, the status line gives its counts, as "Box uses 3,
leaves 4", or "Box 3→4" if the line is full.

A row is also flagged if its box uses more or fewer loops than the box below leaves, since it would
fail at other widths. No box counts as 0, so box every row or none. A box that uses no loops, such as
a lone yarn over, is drawn and saved like any other, with no notice. But it counts as no box in the
flags and the instructions, and Enter doesn't carry it up.

## Rows that come again
In the export, a row with the same stitches as an earlier one refers to the lowest such row. Cells
with no stitch make no difference, and the row keeps its own heading, count and warning:

    Row 1 (RS): k1, (yo, k2tog) 3 times, k1. (8 sts)
    Row 2 (WS): p8. (8 sts)
    Row 3 (RS): same as row 1. (8 sts)
    Row 4 (WS): p8. (8 sts)

In the round, it's "same as rnd 1". The earlier row may be flagged, and it may be on the other side,
since a rib of `kkpp` reads the same on both. A row is still written out if it's all knits or all
purls, or has no stitches, or if its side or its box gives it other words than the earlier row's, even
by only moving the star. The same words for other stitches aren't enough either. Beside the chart,
every row is written out.

## Saving, exporting and quitting
A name that you type is inside the folder where you started the editor. The one exception is the
chart's own name, which `S` offers.

A save asks before it changes a file, unless that's the chart's own, by any name, and is just as this
editor last opened or saved it. An export asks too, unless the file is just as the latest export left
it. An export never takes the open chart's file, even if that isn't saved yet, however many links lead
there.

If the chart has unsaved changes, `q` and `O` ask about them. A change between flat and round is one
of those, and is saved and undone like any other. An unchanged chart is left with no question, even if
another program has removed or replaced its file. If you choose to save, the editor goes on to quit or
open once the save succeeds, and you can correct a refused name on the way. After Esc or a failed
save, the chart stays open, and a later save only saves.

Ctrl-C asks as `q` does, but in a dialog it quits at once. If that leaves changes unsaved, or a signal
or a closed terminal does, they're kept in the working folder, as leaf.recovered-1.lace. If that file
can't be written, the chart is only printed, and is lost with the terminal.

## Keys
The chart shows the right side of the fabric, and grows up and to the left. The arrow beside a row's
number is the way that it's worked. `?` lists the keys on the screen.

| Key | Symbol | Right side | Wrong side | | Key | Symbol | Right side | Wrong side |
|-|-|-|-|-|-|-|-|-|
| `k` | · | k | p | | `]` | ◿ | p2tog | k2tog |
| `p` | – | p | k | | `[` | ◺ | ssp | ssk |
| `o` | ○ | yo | yo | | `t` | Ω | ktbl | ptbl |
| `/` | / | k2tog | p2tog | | `v` | V | sl wyib | sl wyif |
| `\` | \ | ssk | ssp | | `m` | M | m1 | m1p |
| `a` | ▲ | cdd | cddp | | `w` | Ψ | kyok | pyop |
| `>` | ◢ | k3tog | p3tog | | `x` | ░ | no stitch | no stitch |
| `<` | ◣ | sssk | sssp | | | | | |

| Key | What it does |
|-|-|
| Arrows, Home, End, PgUp, PgDn | Move |
| A number first, as in `12k` | Places, moves or erases that many. More than 9,999 is refused |
| `(` … `)`, as in `(o/6)` | Repeats the stitches 6 times in all, or twice with no number. Esc cancels |
| `(` … `b`, as in `(o/b` | Boxes the stitches as the row's pattern repeat. With no `(`, `b` removes the box |
| `B` | Boxes the same columns in every row, or removes all boxes if this row has none |
| `i` | Switches between overwriting and inserting |
| Delete, Backspace, `c` | Erase this stitch, the one before, or the rest of the row |
| Enter, `d`, `D` | Add a plain row above, duplicate the row, delete it |
| `n` | Goes to the next flagged row |
| `f` | Switches between flat from the right side, flat from the wrong side, and in the round |
| Tab | Hides or shows the instructions |
| `u`, `r` | Undo, redo |
| `s` or Ctrl-S, `S` | Save, save as |
| `O`, `e`, `q` | Open, export, quit |

A number that you type first is a count. It applies to a stitch, an arrow, PgUp, PgDn, Delete,
Backspace or `)`, and the other editing keys drop it. The keys for files and the help keep it, so `3sk`
saves and then places 3 knits. A count of 0 places, moves or erases nothing, and `)` refuses it.

One count or one `)` places at most 9,999 stitches. Once a count passes that, further digits belong to
it, and the key that would use it does nothing. The refusal stays on the screen until the key after
that one. Esc, or any other key that ignores counts, drops such a count and works as usual.

A key with Alt does nothing, except that it may edit the name in a box that asks for one. A terminal
sends Alt as Esc and then the key, so **a key within 50 ms of Esc counts as Alt**, and neither acts.
Keys that you type while the editor or its connection is behind can arrive that close too, and a
connection that holds back the second half of an Alt key for longer makes it Esc and the key. Alt-Esc
is always read as Esc twice.

## What's proved
`stet prove` shows that each rule in this section always holds. The next section says where the
proofs stop, under the same headings.

**Flags**
- A row above the first is flagged exactly when it uses more or fewer loops than the row below leaves,
  or its box uses more or fewer than the box below leaves.
- The margin gives each row in view its number, direction and counts, and a red `!` only if it's flagged.
- A flagged row's instructions warn with both counts, and the export begins with a warning.

**Repeats**
- The repeats that are picked for a row unfold to exactly what the hands do in it. They're written in
  that order, with their numbers.

**Every width**
- The instructions for a row that isn't flagged knit it with its box worked any number of times, from
  one up, and use just the loops on the needle.
- A flagged row would go wrong with its box worked once, or twice.

**Wrong-side rows**
- Flat work changes sides at every row, and work in the round never does.
- A wrong-side row is headed WS, and is worked from the chart's left edge. It takes and leaves the loops
  that the chart counts.

**The instructions**
- The export casts on what row 1 uses. It then has every row once, in order, with the count that it
  leaves. For a boxed row, those numbers are so many per repeat, plus the rest.
- A row beside the chart has the same words and warning, but is always written in full.

**References**
- A row is exported as "same as" exactly when an earlier row has the same stitches and the same words
  for them, unless it's all knits, all purls or empty.
- It names the lowest such row, which is written out. It keeps its own heading, count and warning.
- If it isn't flagged, the earlier row's words knit it at any width.

**Tracing**
- The cursor lights up every stitch in view that its own stitch grew from, and no other.
- Wherever the chart has scrolled, the cursor is in view, and each stitch in view is drawn in its place.
  No stitch, flag or number falls off the left edge.

**Editing and undo**
- Placing or erasing stitches changes only those cells. Adding or deleting a row leaves the other rows'
  stitches alone.
- After any edit, undo gives back the chart from before it, and redo gives back the one from before the
  undo. Saving and exporting leave undo and redo as they were.

**Counts**
- A count is the number that its digits spell, or else is too large. The next command ends it.
- A stitch is placed exactly that many times.
- A count that's too large places, moves, erases and repeats nothing, and the editor's message says why.

**Boxes**
- Overwriting leaves a box alone. Inserting or erasing moves no other stitch into it or out of it. An
  inserted stitch is inside exactly when both its neighbors are.
- A duplicate row has the same box. The row that Enter adds has no flag, and has a box exactly when the
  box below uses loops.
- Boxing every row changes no stitch, and is refused exactly when a row is too short.
- Each edge of a box is drawn if the boxed cell beside it is in view.

**Saving**
- What's saved reads back as the same chart, boxes included.
- A changed chart counts as saved only once it has been written, whether the change is to its stitches,
  to its boxes or between flat and round.

**Leaving**
- With changes unsaved, quitting or opening another chart goes ahead only after a `y` to the question
  about them.
- A save that begins at that question goes on to quit or open once it's written, whatever it asks on
  the way.
- If the editor stops in any other way, it goes on to save the changes under a new name, or else to
  print them.

**Dialogs**
- While a dialog is open, nothing changes the chart but opening another.

**Replacing a file**
- Unless you answer `y` to the question about a file, a save or an export writes over nothing but the
  same text, or what the editor remembers that file holding.
- Recovery takes a name that's free.
- An export first checks that it isn't the chart's own file.

## What's only tested
No proof covers the things in this table, so they rely on tests.

| Heading | What's only tested |
|-|-|
| Flags | The rows that the export's warning lists, the title bar and the status line |
| Repeats | How short they are |
| Every width | When "k to end" is chosen, and how much it takes in |
| The instructions | Wrapping them beside the chart, choosing the rows that fit, and highlighting the cursor's phrase |
| Tracing | That as many columns are shown as fit |
| Counts | How far a count that isn't too large moves, erases or repeats, and what the keys for files and the help do to a count |
| Boxes | Where Enter puts its box, the cells that `b` picks, the row that `B` names, and that no other edge is drawn |
| Saving | That the chart is written to the file that you named |
| Leaving | That `s` and `S` on the chart only save. That after a signal or a closed terminal, the editor goes on to save or print your latest changes. That more Ctrl-Cs or signals don't cut that short |
| Dialogs | Which keys close one |
| Replacing a file | That the editor remembers a file correctly, and asks when it should. That an export's check sees through every link, even to a file that isn't there yet |

These limits apply to all of the proofs:
- **The stitches.** Which stitch each symbol stands for, and how many loops it uses and leaves, are
  only tested. So are the abbreviations and the notes at the end of the export.
- **The words.** That a reader takes the brackets, the star and "to last 2 sts" as they're meant is
  only tested.
- **The keys.** The proofs are about the edits themselves. That each key makes the right edit and does
  nothing more, and what `(` … `)` places, are only tested.
- **The screen.** The proofs don't cover the layout around the chart, anything that's drawn over it,
  or a terminal too short to show a row.
- **Files and crashes.** The proofs trust Stet's `io` to read and write files, and don't rule out a
  crash. That the cursor is on the chart, that a box fits its row, and any index or sum that isn't
  proved safe, are checked as the editor runs.

## The tests
`stet test --scripts` runs them. Those for one module are beside it in src/, as counts.stet's are in
counts.tests. The rest are in these files:

| In src/, ending in .tests | What it tests |
|-|-|
| main | Starting the whole program on a simulated machine |
| saving | Saving a chart, naming it and opening it again |
| replacing | Which files a save or an export may replace, through links, or beside a second editor |
| leaving | Quitting or opening with changes unsaved, even if the disk fails |
| recovery | Keeping the changes when you can't be asked |
| boxes | Boxing a repeat with the keys, and exporting it |
| stray_keys | Pasted text, every key but Esc with Alt, on the chart and in each dialog, and those keys without Alt in each box for a name |
| keyboard, editors, samples, screens, patterns, needles | Nothing, since they're the helpers for pressing keys, making charts and reading the results |

Several tests compare the editor with a plain model, on random input:
- exports.tests knits charts from their exported text alone, and boxed ones at several widths. It
  compares their references with those that it finds by reading every pair of lines.
- view.tests reads charts back from whole screens, at random sizes and places, beside a model with a
  pair of needles.
- keys.tests presses the editing keys. dialogs.tests saves, exports, opens and quits, while another
  program changes the files.

storage.tests cuts the power during a save. These scripts run the built program on a real terminal:
- test/run.stet starts it, places a stitch and quits.
- test/hangup.py closes the terminal or sends a signal with changes unsaved, while the editor is idle,
  asking, behind on its keys or stalled.
- test/ctrl_c.py holds Ctrl-C, or repeats a signal, until the editor has ended.
- test/shawl.py edits, saves and exports a shawl of 600 rows, up to 1,205 stitches wide. It then boxes
  it and copies a row 100 times.
- slow/ctrl_c_typed.py types a large chart before it holds Ctrl-C. You have to run that one by hand,
  with `stet build && slow/ctrl_c_typed.py`.

## The source
The screen says "repeat" for three things, which the code names apart. A *repeat* is a folded phrase,
such as "(yo, k2tog) 3 times". A *box* is the pattern repeat, and the *mark* is where `(` was typed.

| In src/, ending in .stet | What it has |
|-|-|
| stitches, actions, rows, charts | Symbols, what the hands do for them, boxes, and flags |
| lineage | Tracing |
| repeats, folding, sections | The search for repeats, the proved folding, and folding around a box |
| instructions | The words for one row, and for the cast-on |
| references, exports | Finding the rows that come again, and the whole exported pattern |
| widths | The proof that the words serve every width |
| drafts, history, counts, app | Edits, undo, the number that's typed before a key, and commands |
| storage, locations, workspace | Reading and writing files, which file a name stands for, and the questions about them |
| keys, view, chart_view, instructions_view, dialogs, help | The keys and the screen |
| main | Starting up, and rescuing unsaved changes |
