# Notes

## Rules that must always hold
1. A row that needs more or fewer loops than the row below leaves is flagged, on the screen and in
   the export. So is a row whose box uses more or fewer than the box below leaves, where no box
   counts as 0. No other row is, and row 1 never is.
2. Unfolding the repeats in a written row, with its box worked once, gives back exactly the stitches
   that I charted.
3. In flat knitting, a wrong-side row is written in the order that I work it, with the stitches that
   my hands make.
4. The cursor lights up every stitch that its own stitch grew from, and no other.
5. Undo gives me back the chart exactly as it was, boxes included.
6. A chart that I save reopens as the same chart, with the same boxes.
7. I don't lose work without being asked: not by quitting, by a closed terminal, by any number of
   Ctrl-Cs, or by a save or an export that replaces another file. If I can't be asked, my changes are
   in one whole recovery file, which the message names, or else they're printed. No stray file is
   left. After a closed terminal, that needs a working folder that can be written.
8. If no row is flagged, I can cast on for any number of repeats, follow the words, and knit exactly
   the chart with every box worked that many times.
9. A reference, such as "same as row 1", always takes me to an earlier row that's written out in
   full, never to another reference. Rules 2, 3 and 8 hold for the words that I find there.
10. What I type into a box for a name never changes my chart.
11. A count does exactly the number that I typed, or is refused. Moving and erasing stop at the edge.

## Other rules
### The chart
- A chart has no limit on its size.
- Every row is charted, including plain wrong-side rows. Adding or deleting one in flat knitting
  changes the side of all the rows above it, with no notice.
- A plain row keeps the no-stitch cells of the row below. They're never written or lit up.
- A yarn over or a make one takes no loop, so it grew from nothing. Each yarn over of a double one is
  a loop of its own, and it's for the designer to chart a knit and a purl above the pair.
- In a flagged row, loops are linked from the edge where the hands begin. So those that are missing
  or left over are at the left on the right side, and at the right on the wrong side.

### The keys
- An open `(` runs to the cursor, and moves with its stitches. Leaving the row, undo and redo each
  cancel it. It stays open after `B`, and after a `b` that has nothing to box.
- If a row is too short for `B`, a notice names the lowest such row.
- A key that has no use, or any key with Alt, leaves a count, an open `(` and a notice alone. So does
  pasted text, which places no stitches. Ctrl-H has no use on the chart, even where Backspace sends it.
- Opening a chart clears undo.

### The words
- If both a row's count and its box's are wrong, its warning is about the row's.
- Written repeats nest two deep, and the part that's repeated is at most 100 stitches.
- The stitches before a box, in it and after it are folded separately. A box that's worked as all
  knits or all purls takes in those next to it, even across cells with no stitch.

### The screen
- If the terminal is narrow, the instructions are hidden to make room for the margin and one stitch.
  If those still don't fit, it says "Too narrow" in place of the chart.
- A box's left edge gives way to the `‹` on a row that's cut off just there.

### Files
- A typed name that's a link stands for the file that it leads to. A link in the working folder can't
  lead out of it, even on the command line, and is refused with "access is denied".
- A file with an unknown stitch or field, or a box that doesn't fit its row, is refused whole.
- A recovery file has at most 200 bytes of the chart's name, and doesn't take its permissions.
- After a signal, keys that the editor hasn't reached yet are dropped, and a terminal that has stopped
  taking output has to resume or close before the recovery file is written. The editor ignores keys
  and signals while it writes that. It then waits a quarter of a second, so that a held Ctrl-C doesn't
  wipe out the message before the terminal has shown it.
