# Notes

## Open questions
- **What is the first row checked against?** SPEC.md gives no cast-on. The cast-on is taken to be
  whatever row 1 uses, so row 1 is never flagged.
- **Can a chart with a flagged row be exported?** It can, since a designer may want a draft. The
  text then begins with a warning, and the row carries its flag.

## Rules that must always hold
1. A row that needs more or fewer loops than the row below leaves is flagged, on the screen and in
   the export, and no other row is.
2. Unfolding the repeats in a written row gives back exactly the stitches that I charted.
3. In flat knitting, a wrong-side row is written in the order that I work it, with the stitches that
   my hands make.
4. The cursor lights up every stitch that its own stitch grew from, and no other.
5. Undo gives me back the chart exactly as it was.
6. A chart that I save reopens as the same chart.
7. I don't lose work without being asked: not by quitting, by a closed terminal, or by a save or an
   export that replaces another file.
