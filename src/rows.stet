// One row of a chart.
import ./stitches { Stitch }

// Cells of a row, or loops on a needle, from `start` up to but not including `end`.
pub data Span { start: Int, end: Int }

pub fn Span.has(self, at: Int) -> Bool { @start <= at < @end }

// The stitches go from right to left, as a chart is read.
pub data Row { stitches: List<Stitch> }
