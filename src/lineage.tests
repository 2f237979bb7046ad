import ./charts { Knitting }
import ./needles { Cell, knitted }
import ./rows { Row }
import ./samples { chart_of }

fn traced(chart: Chart, row: Size, column: Size) -> Set<Cell> {
  var cells = Set<Cell>()
  for below, span in trace_back(chart, row, column).first_items(row) {
    for at in span.start..span.end {
      if chart.rows[below].stitches[at] != :no_stitch { cells.add((below, at)) }
    }
  }

  cells
}

test "tracing agrees with knitting the chart" (
  knitting: Knitting,
  first: List<Stitch>,
  rest: List<List<Stitch>>,
) {
  rows = [first] + rest.first_items(6)
  chart = Chart {
    knitting,
    rows: rows.map(row => Frozen.of(Row { stitches: row.first_items(10).list() })),
  }

  for (row, column), cells in knitted(chart) { expect traced(chart, row, column) == cells }
}

test "a decrease grew from all its loops, and a yarn over from nothing" {
  chart = chart_of(["kkkkk", "k/o/", "koa"])
  expect traced(chart, 2, 2) == Set.of([(1, 1), (1, 2), (1, 3), (0, 1), (0, 2), (0, 3), (0, 4)])
  expect traced(chart, 2, 1).is_empty()
}

test "a wrong-side row that's too short leaves its loops at the right edge" {
  expect traced(chart_of(["kkkk", "kk"]), 1, 0) == Set.of([(0, 2)])
  expect traced(chart_of(["kkkk", "kk"], :round), 1, 0) == Set.of([(0, 0)])
}
