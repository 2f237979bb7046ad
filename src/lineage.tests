import ./charts { Knitting }
import ./samples { chart_of }

type Cell = (Int, Int)

fn traced(chart: Chart, row: Size, column: Size) -> Set<Cell> {
  var cells = Set<Cell>()
  for below, span in trace_back(chart, row, column).first_items(row) {
    for at in span.start..span.end {
      if chart.rows[below].value[at] != :no_stitch { cells.add((below, at)) }
    }
  }

  cells
}

// Knits the chart with a pair of needles. Each loop carries every cell that it grew from.
fn knitted(chart: Chart) -> Map<Cell, Set<Cell>> {
  var origins = Map<Cell, Set<Cell>>(), left_needle = List<Set<Cell>>()
  for row, stitches in chart.rows {
    is_wrong_side = (chart.knitting == :flat and row % 2 == 1)
      or (chart.knitting == :flat_from_wrong_side and row % 2 == 0)
    var right_needle = List<Set<Cell>>()
    for step in 0..stitches.value.size {
      column = if is_wrong_side { stitches.value.size - 1 - step } else { step }
      stitch = stitches.value[column]
      var cells = Set<Cell>()
      for _ in 0..stitch.uses {
        if left_needle.pop() is some(taken) { cells.add_all(taken) }
      }

      origins[(row, column)] = cells
      cells.add((row, column))
      for _ in 0..stitch.leaves { right_needle.push(cells) }
    }

    // After a turn the last loop made is at the tip. In the round, the first one is.
    left_needle = if chart.knitting == :round { right_needle.reversed() } else { right_needle }
  }

  origins
}

test "tracing agrees with knitting the chart" (
  knitting: Knitting,
  first: List<Stitch>,
  rest: List<List<Stitch>>,
) {
  rows = [first] + rest.first_items(6)
  chart = Chart { knitting, rows: rows.map(row => Frozen.of(row.first_items(10).list())) }
  for (row, column), cells in knitted(chart) { expect traced(chart, row, column) == cells }
}

test "a decrease grew from all its loops, and a yarn over from nothing" {
  chart = chart_of(["kkkkk", "k/o/", "koa"])
  expect traced(chart, 2, 2) == Set.of([(1, 1), (1, 2), (1, 3), (0, 1), (0, 2), (0, 3), (0, 4)])
  expect traced(chart, 2, 1).is_empty()
}

test "a wrong-side row that's too short leaves its loops at the right edge" {
  expect traced(chart_of(["kkkk", "kk"]), 1, 0) == Set.of([(0, 2)])
  expect traced(chart_of(["kkkk", "kk"], :round), 1, 0) == Set.of([(0, 0)])
}
