import system { FakeDisk }
import ./samples { chart_of }

with Fs, Disk, FileInfo, FileControl = FakeDisk.new()

test "a saved chart is plain JSON, which reads back the same" {
  chart = chart_of(["ko", ""], :round)
  _ = write(Known { path: "a.lace" }, encode(chart), :only_known)
  expect io.read_text("a.lace") == `{"knitting":"round","rows":[["knit","yarn_over"],[]]}`
  expect read_chart("a.lace").0 == chart
}

test "a file that isn't a chart is refused" {
  io.save(
    "a.lace",
    each(
      "",
      "shopping list",
      `{"knitting":"flat","rows":[]}`,
      `{"knitting":"flat","rows":[["bobble"]]}`,
      `{"knitting":"flat","rows":[[]],"notes":"mine"}`,
    ),
  )
  expect read_chart("a.lace") fails NotAChart { .. }
}

test "boxes are saved after the rows, and reopen" {
  chart = chart_of(["k(o/)", "kkk"])
  io.save("a.lace", encode(chart))
  expect io.read_text("a.lace").ends_with(`"knit"]],"boxes":[{"start":1,"end":3},null]}`)
  expect read_chart("a.lace").0 == chart
}

test "a file whose box doesn't fit its row is refused" {
  boxes = each(
    `[{"start":0,"end":2},{"start":0,"end":2}]`,
    `[{"start":-1,"end":1},null]`,
    `[{"start":1,"end":1},null]`,
    `[{"start":2,"end":1},null]`,
    `[{"start":0,"end":9223372036854775807},null]`,
    `[{"start":0,"end":1}]`,
    `[null,null,{"start":0,"end":1}]`,
  )
  io.save("a.lace", `{"knitting":"flat","rows":[["knit","knit"],["knit"]],"boxes":` + boxes + "}")
  reason = {
    _ = read_chart("a.lace")
    "it opened"
  } catch e {
    "{e}"
  }

  expect reason.contains("isn't a chart") and reason.contains("a box doesn't fit its row")
}

test "a file that has changed is replaced only if that is allowed" {
  first = write(Known { path: "a" }, "one", :only_known)
  second = write(first, "two", :only_known)
  expect write(first, "three", :only_known) fails WouldReplace {}
  expect write(Known { path: "a" }, "three", :only_known) fails WouldReplace {}
  expect io.read_text("a") == "two"

  io.remove("a")
  _ = write(second, "three", :only_known)
  _ = write(first, "four", :anything)
  expect io.read_text("a") == "four"
}

test "a power cut during a save leaves the old file or the new one" {
  known = write(Known { path: "a" }, "old", :only_known)
  Disk.power_loss_after = each(0..10)
  is_saved = (write(known, "new", :only_known).contents is not none) catch _ { false }
  Disk.restart(each(0..10))
  expect io.read_text("a") == "new" or (not is_saved and io.read_text("a") == "old")
}

test "a chart is recovered whatever its name, however often that has happened" {
  letter = each("x", "é", "編", "🧶")
  stem = letter.repeat(each(0, 1, 100, 238, 239, 255) / letter.size)
  charts = List.filled_by(11, count => chart_of(["k".repeat(count)]))
  names = charts.map(chart => save_recovery(stem, chart))
  for index, name in names {
    expect read_chart("./{name}").0 == charts[index] and name.starts_with(stem.first_bytes(100))
  }
}
