// A slow model of what each stitch grew from, for tests.
import ./charts { Chart }

// A row and a column.
pub type Cell = (Int, Int)

// Knits the chart with a pair of needles. Each loop carries every cell that it grew from.
pub fn knitted(chart: Chart) -> Map<Cell, Set<Cell>> {
  var origins = Map<Cell, Set<Cell>>(), left_needle = List<Set<Cell>>()
  for row in 0..chart.rows.size {
    stitches = chart.rows[row].stitches
    is_wrong_side = (chart.knitting == :flat and row % 2 == 1)
      or (chart.knitting == :flat_from_wrong_side and row % 2 == 0)
    var right_needle = List<Set<Cell>>()
    for step in 0..stitches.size {
      column = if is_wrong_side { stitches.size - 1 - step } else { step }
      stitch = stitches[column]
      var cells = Set<Cell>()
      for _ in 0..stitch.uses {
        if left_needle.pop() is some(taken) { cells.add_all(taken) }
      }

      origins[(row, column)] = cells
      cells.add((row, column))
      for _ in 0..stitch.leaves { right_needle.push(cells) }
    }

    // After a turn the last loop made is at the tip. In the round, the first one is.
    left_needle = if chart.knitting == :round { right_needle.reversed() } else { right_needle }
  }

  origins
}
