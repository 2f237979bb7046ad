// One row of a chart, and the box around its pattern repeat.
import ./stitches { Stitch }

// Cells of a row, or loops on a needle, from `start` up to but not including `end`.
pub data Span { start: Int, end: Int }

pub fn Span.has(self, at: Int) -> Bool { @start <= at < @end }

// The stitches go from right to left, as a chart is read.
pub data Row { stitches: List<Stitch>, box: Span? = none } where fits(box, stitches.size)

// A box has at least one cell, and none past the end of its row.
pub fn fits(box: Span?, cells: Size) -> Bool {
  span = box else return true
  0 <= span.start < span.end <= cells
}
