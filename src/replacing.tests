// When a save or an export may replace a file, and which names are one file. The model in
// dialogs.tests tries the same questions in random order.
import file_details
import io
import system { FakeDisk }
import server/scenarios { becomes_true, read_file, write_file }
import ./editors { Editor }
import ./keyboard { clear_line, escape }
import ./main { play, press, screen, start, type_and_wait }
import ./samples { chart_of, one_knit, one_purl }
import ./storage
import ./workspace { Workspace }

test "saving under another file's name asks first" with scenarios {
  play(() => {
    write_file("b.lace", one_purl)
    lace = start("a.lace")
    press(lace, "kS{clear_line}b.lace\r", "Replace b.lace?")
    expect read_file("b.lace") == one_purl
    press(lace, "y", "Saved b.lace.")
    expect read_file("b.lace") == one_knit and read_file("a.lace") is none
  })
}

test "saving under the chart's own name doesn't ask, however that was spelled" with scenarios {
  play(() => {
    write_file("a.lace", one_purl)
    lace = start(each("a.lace", "./a.lace"))
    press(lace, "kS\r", "Saved a.lace.")
    expect read_file("a.lace") == one_knit
  })
}

test "of two editors that save one file at once, the later is asked" with scenarios {
  play(() => {
    editors = [start("a.lace"), start("a.lace")]
    editors[0].type_text("ks")
    editors[1].type_text("ps")
    expect becomes_true(2s, () => editors.any(lace => screen(lace).contains("Replace a.lace?")))
    winner = if read_file("a.lace") == one_knit { 0 } else { 1 }
    press(editors[winner], "", "Saved a.lace.")
    press(editors[1 - winner], "", "Replace a.lace?")
  })
}

test "an export asks before replacing notes, and never replaces the chart" with scenarios {
  play(() => {
    write_file("a.lace", one_knit)
    write_file("a.txt", "my notes")
    lace = start("a.lace")
    press(lace, "e\r", "Replace a.txt?")
    type_and_wait(lace, escape)
    press(lace, "e{clear_line}a.lace\r", "a.lace is the chart itself")
    expect read_file("a.txt") == "my notes" and read_file("a.lace") == one_knit
    press(lace, "e\ry", "Exported a.txt.")
  })
}

test "an earlier export doesn't let a later one replace anything else" with scenarios {
  play(() => {
    write_file("notes", "my notes")
    lace = start("a.lace")
    press(lace, "ke\r", "Exported a.txt.")
    press(lace, "e{clear_line}notes\r", "Replace notes?")
    write_file("a.txt", "my corrections")
    type_and_wait(lace, escape)
    press(lace, "e\r", "Replace a.txt?")
    expect read_file("notes") == "my notes" and read_file("a.txt") == "my corrections"
  })
}

test "an export doesn't take the name of a chart that isn't saved yet" with scenarios {
  play(() => {
    lace = start("a.lace")
    press(lace, "ke{clear_line}{each("a.lace", "./a.lace")}\r", "a.lace is the chart itself")
    expect read_file("a.lace") is none
  })
}

test "a chart that's opened through a link is saved through it"
    with Fs, Disk, FileInfo, FileControl = FakeDisk.new() {
  io.save("a", storage.encode(chart_of(["k"])))
  file_details.make_symlink("a", "b")
  var editor = Editor(size: (60, 12))
  editor.press("Ob\rps")
  expect io.read_text("a") == storage.encode(chart_of(["p"]))
  expect file_details.link_target("b") == "a".bytes

  editor.press("e")
  editor.press("{clear_line}{each("a", "b")}\r")
  expect editor.screen().contains("is the chart itself")
}

test "an export doesn't take a hard link to the chart"
    with Fs, Disk, FileInfo, FileControl = FakeDisk.new() {
  var editor = Editor(Workspace.named("a.lace"))
  editor.press("kks")
  file_details.make_hard_link("a.lace", "b.lace")
  editor.press("e{clear_line}b.lace\r")
  expect editor.screen().contains("Not exported: b.lace is the chart itself.")
  expect io.read_text(each<Path>("a.lace", "b.lace")) == storage.encode(chart_of(["kk"]))
}

test "an export doesn't take the missing file that the chart's name links to"
    with Fs, Disk, FileInfo, FileControl = FakeDisk.new() {
  file_details.make_symlink("r.lace", "a.lace")
  var editor = Editor(Workspace.named("a.lace"), (60, 12))
  editor.press("ke{clear_line}r.lace\r")
  expect editor.screen().contains("Not exported: r.lace is the chart itself.")
  expect io.list_names(".") == ["a.lace"]

  editor.press("s")
  expect editor.screen().contains("Saved a.lace.")
  expect io.read_text("r.lace") == storage.encode(chart_of(["k"]))
}

test "an export is refused just if a save would go to the same file, through whatever links"
    with Fs, Disk, FileInfo, FileControl = FakeDisk.new() {
  io.make_folders("old")
  file_details.make_symlink("old", "new")
  file_details.make_symlink("r", "a")
  file_details.make_symlink("a", "b")
  file_details.make_symlink("../b", "old/c")
  file_details.make_symlink("new/c", "d")

  // The chart is named as on the command line.
  own: Path = each<Path>("r", "./r", "a", "b", "old/c", "new/c", "d")
  var editor = Editor(Workspace.named(own), (60, 12))
  editor.press("k")
  if each(false, true) {
    editor.press("s")
    if each(false, true) { io.remove("r") }
  }

  was_there = io.exists("r")
  (typed, is_own) = each(
    ("r", true),
    ("./a", true),
    ("b", true),
    ("old/c", true),
    ("new/c", true),
    ("d", true),
    ("old/r", false),
    ("new/r", false),
    ("other", false),
  )
  editor.press("e{clear_line}{typed}\r")
  expect editor.screen().contains(if is_own { "is the chart itself." } else { "Exported" })
  expect io.exists("r") == was_there

  editor.press("s")
  expect editor.screen().contains("Saved") and io.read_text("r") == storage.encode(chart_of(["k"]))
}

test "a chart whose name links into a missing folder can still be exported"
    with Fs, Disk, FileInfo, FileControl = FakeDisk.new() {
  file_details.make_symlink("no/r.lace", "a.lace")
  var editor = Editor(Workspace.named("a.lace"), (60, 12))
  editor.press("ke\r")
  expect editor.screen().contains("Exported a.txt.")
}
