# Notes

## Rules that must always hold
1. A row that needs more or fewer loops than the row below leaves is flagged, on the screen and in
   the export. So is a row whose box uses more or fewer than the box below leaves, where no box
   counts as 0. No other row is, and row 1 never is.
2. Unfolding the repeats in a written row, with its box worked once, gives back exactly the stitches
   that I charted.
3. In flat knitting, a wrong-side row is written in the order that I work it, with the stitches that
   my hands make.
4. The cursor lights up every stitch that its own stitch grew from, and no other.
5. Undo gives me back the chart exactly as it was, boxes included.
6. A chart that I save reopens as the same chart, with the same boxes.
7. I don't lose work without being asked: not by quitting, by a closed terminal, or by a save or an
   export that replaces another file. After a closed terminal, that needs a working folder that can
   be written.
8. If no row is flagged, I can cast on for any number of repeats, follow the words, and knit exactly
   the chart with every box worked that many times.
9. A chart without boxes has no word of them in its flags, its instructions or its file.
10. A reference, such as "same as row 1", always takes me to an earlier row that's written out in
    full, never to another reference. Rules 2, 3 and 8 hold for the words that I find there.
11. A chart in which no row comes again is exported with every row in full, and no word of
    references.
12. What I type into a box for a name never changes my chart.
13. No number of Ctrl-Cs loses my work. It's in one whole recovery file, which the message names, or
    else it's printed. No stray file is left.
14. A count does exactly the number that I typed, or is refused. Moving and erasing stop at the edge.

## Other rules
- The cast-on is what row 1 uses.
- A flagged chart can be exported. The text begins with a warning, and the row carries its own. If
  both the row's count and its box's are wrong, that's about the row's.
- In the export, a row refers to the lowest row with the same stitches and the same words for them,
  on either side: a rib of `kkpp` reads the same on both. The same words for other stitches aren't
  enough, and a row whose star has only moved is written out. Cells with no stitch make no difference.
- A row that refers to another keeps its own heading, count and warning, and a flagged row can be
  referred to. A row of all knits, all purls or no stitches is written out, as is every row beside
  the chart.
- Quitting an unchanged chart never asks, even if another program has removed or replaced its file.
- For flags and words, a box that uses no loops counts as no box. It's still drawn and saved, and
  `b` gives no notice of it.
- Overwriting leaves a box where it is. Inserting or erasing moves it with its stitches, or resizes
  it if done inside. A stitch inserted at either edge is outside, and erasing all its cells removes
  it. `d` copies it, and Enter boxes the cells that come from it, unless it uses no loops.
- If `b` has nothing to box, an open `(` stays open. `B` leaves it open too. Both ignore a count.
- If a row is too short for `B`, nothing changes, and a notice names the lowest such row.
- The stitches before a box, in it and after it are folded separately. A box that's worked as all
  knits or all purls takes in those next to it, even across cells with no stitch.
- A box's left edge gives way to the `‹` on a row that's cut off just there.
- Every row is charted, including plain wrong-side rows. Adding or deleting one in flat knitting
  changes the side of all the rows above it, with no notice.
- In a flagged row, loops are linked from the edge where the hands begin. So those that are missing
  or left over are at the left on the right side, and at the right on the wrong side.
- A yarn over or a make one takes no loop, so it grew from nothing.
- Each yarn over of a double one is a loop of its own. It's for the designer to chart a knit and a
  purl above the pair.
- A plain row keeps the no-stitch cells of the row below. They're never written or lit up.
- If the terminal is narrow, the instructions are hidden to make room for the margin and one stitch.
  If those still don't fit, it says "Too narrow" in place of the chart.
- Written repeats nest two deep, and the part that's repeated is at most 100 stitches.
- A repeat runs from where `(` was typed to the cursor, and moves with its stitches. Leaving the row,
  undo and redo each cancel it.
- One count or repeat places at most 9,999 stitches. A chart has no limit on its size.
- Once a count passes 9,999, further digits belong to it, and the key that would use it does nothing.
  The refusal stays until the key after that one. Esc, or a key that ignores counts, drops the count
  and works as usual.
- A count of 0 places, moves or erases nothing, and `)` refuses it.
- The keys for files and the help keep a count that isn't too large, so `3sk` places 3 knits.
- Pasted text places no stitches.
- Backspace does nothing on the chart if the terminal sends it as Ctrl-H.
- A key with Alt, like any key that has no use, leaves a count, an open repeat and a notice alone.
- A change of flat or round is saved with the chart, and can be undone. Opening a chart clears undo.
- A save asks before it changes a file, unless that's the chart's own, by any name, and is as this
  editor last opened or saved it. An export asks unless it's the file of the latest export, and is as
  that left it. An export never takes the open chart's file, even if that isn't saved yet, however
  many links lead there.
- A save on the way to quitting or opening goes on there once it succeeds, whether it needed a name,
  a `y` or both. After Esc or a failed save, the chart stays open, and a later save only saves. A name
  that's refused with its box still open can be corrected on the way.
- A typed name that's a link stands for the file that it leads to. A link in the working folder can't
  lead out of it, even on the command line, and is refused with "access is denied".
- Ctrl-S saves too. Ctrl-C asks as `q` does, and in a dialog it quits and keeps unsaved changes in a
  recovery file. If that can't be written, the chart is printed. The recovery file's name has at
  most 200 bytes of the chart's, and it doesn't take the chart's permissions.
- While it keeps unsaved changes, the editor ignores keys and signals. It then waits a quarter of a
  second, so that a held Ctrl-C doesn't wipe out the message before the terminal has shown it.
- After a signal, keys that the editor hasn't reached yet are dropped. If the terminal has stopped
  taking output, the editor waits for it to resume or close, and then writes the recovery file.
- A file with an unknown stitch or field, or a box that doesn't fit its row, is refused whole.
