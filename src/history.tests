import ./samples { chart_of, typed }

fn History.type_keys(edit self, keys: Str) { @go_to(@now.with_stitches(typed(keys), :overwrite)) }

test "undo and redo take the cursor to the change, and skip its moves" {
  var history = History.new(chart_of(["kkk", "kkk"]))
  history.type_keys("p")
  history.go_to(history.now.moved_to(1, 2))
  expect history.undo() and history.now == Draft { chart: chart_of(["kkk", "kkk"]) }
  expect not history.undo()
  expect history.redo() and history.now == Draft { chart: chart_of(["pkk", "kkk"]), column: 1 }
  expect not history.redo()
}

test "a new change drops what was undone" {
  var history = History.new(Chart.new())
  history.type_keys("k")
  history.type_keys("p")
  expect history.undo()
  history.type_keys("o")
  expect not history.redo() and history.now.chart == chart_of(["ko"])
}
