# Notes

## Open questions
- **What is the first row checked against?** SPEC.md gives no cast-on. The cast-on is taken to be
  whatever row 1 uses, so row 1 is never flagged.
- **Can a chart with a flagged row be exported?** It can, since a designer may want a draft. The
  text then begins with a warning, and the row carries its flag.
- **Where should changes go if the working folder can't be written?** The chart is printed, which
  doesn't help if the terminal has closed, so rule 7 then fails. A folder under the knitter's home
  would do, but the editor may now write only its chart and the working folder.
- **Should quitting ask if another program has removed or replaced the chart's file?** It doesn't,
  if the chart is as it was last saved, though the screen may then have the only copy.

## Rules that must always hold
1. A row that needs more or fewer loops than the row below leaves is flagged, on the screen and in
   the export, and no other row is.
2. Unfolding the repeats in a written row gives back exactly the stitches that I charted.
3. In flat knitting, a wrong-side row is written in the order that I work it, with the stitches that
   my hands make.
4. The cursor lights up every stitch that its own stitch grew from, and no other.
5. Undo gives me back the chart exactly as it was.
6. A chart that I save reopens as the same chart.
7. I don't lose work without being asked: not by quitting, by a closed terminal, or by a save or an
   export that replaces another file.

## Other rules
- Every row is charted, including plain wrong-side rows. Adding or deleting one in flat knitting
  changes the side of all the rows above it.
- In a flagged row, loops are linked from the edge where the hands begin. So those that are missing
  or left over are at the left on the right side, and at the right on the wrong side.
- A yarn over or a make one takes no loop, so it grew from nothing.
- Each yarn over of a double one is a loop of its own. It's for the designer to chart a knit and a
  purl above the pair.
- A plain row keeps the no-stitch cells of the row below. They're never written or lit up.
- If the terminal is narrow, the instructions are hidden to make room for the margin and one stitch.
  If those still don't fit, it says "Too narrow" in place of the chart.
- Written repeats nest two deep, and the part that's repeated is at most 100 stitches.
- A repeat runs from where `(` was typed to the cursor, and moves with its stitches. Leaving the row,
  undo and redo each cancel it.
- One count or repeat places at most 9,999 stitches. A fifth digit drops the count, with a notice,
  and the next key starts afresh. A chart has no limit on its size.
- Pasted text places no stitches.
- A change of flat or round is saved with the chart, and can be undone. Opening a chart clears undo.
- A save asks before it changes a file, unless that's the chart's own, by any name, and is as this
  editor last opened or saved it. An export asks unless it's the file of the latest export, and is as
  that left it. An export never takes the open chart's name, even if that isn't saved yet.
- If a save on the way to quitting or opening needs a name or a question, the chart stays open.
- A typed name that's a link stands for the file that it leads to. A link in the working folder can't
  lead out of it, even on the command line.
- Ctrl-S saves too. Ctrl-C asks as `q` does, and in a dialog it quits and keeps unsaved changes in a
  recovery file. If that can't be written, the chart is printed. The recovery file's name has at
  most 200 bytes of the chart's.
- After a signal, keys that the editor hasn't reached yet are dropped. If the terminal has stopped
  taking output, the editor waits for it to resume or close, and then writes the recovery file.
- A file with an unknown stitch or field is refused whole.
