// Quitting, or opening another chart, with changes unsaved.
import io
import system { FakeDisk }
import server/scenarios { read_file, write_file }
import ./editors { Editor }
import ./keyboard { clear_line, control_c, escape }
import ./main { finish, play, press, screen, start, type_and_wait }
import ./samples { chart_of, one_knit, one_purl, three_knits }
import ./storage
import ./workspace { Workspace }

test "quitting asks about unsaved changes" with scenarios {
  play(() => {
    discarded = start("a.lace")
    press(discarded, "k{control_c}", "Unsaved changes")
    type_and_wait(discarded, escape)
    press(discarded, "p", "k1, p1")
    finish(discarded, "qy")
    expect read_file("a.lace") is none

    finish(start("a.lace"), "kqs")
    expect read_file("a.lace") == one_knit
    finish(start("a.lace"), "puq")
  })
}

test "every kind of change is asked about before quitting or opening" with scenarios {
  play(() => {
    write_file("a.lace", `{"knitting":"flat","rows":[["knit"],["knit"]]}`)
    lace = start("a.lace")
    for change in ["f", "ff", "p", "x", "c", "\r", "d", "D"] {
      for leave in ["q", "O"] {
        press(lace, change + leave, "Unsaved changes")
        type_and_wait(lace, escape)
        press(lace, "uuu", "nothing to undo")
      }
    }

    // This goes all the way around, to the chart that's in the file.
    finish(lace, "fffq")
  })
}

test "a save on the way out goes on to quit, after a name or a y" with scenarios {
  play(() => {
    finish(start(""), "kkkqs\r")
    expect read_file("untitled.lace") == three_knits

    write_file("untitled.lace", one_purl)
    lace = start("")
    press(lace, "kkkqs\r", "Replace untitled.lace?")
    finish(lace, "y")
    expect read_file("untitled.lace") == three_knits
  })
}

test "a name that's refused on the way out can be corrected" with scenarios {
  play(() => {
    lace = start("")
    press(
      lace,
      "kkkqs{clear_line}../a.lace\r",
      "Type a name inside the working folder, such as shawl.lace.",
    )
    expect screen(lace).contains("Save the chart as")
    finish(lace, "{clear_line}a.lace\r")
    expect read_file("a.lace") == three_knits
  })
}

test "a save on the way to another chart goes on to ask which" with scenarios {
  play(() => {
    write_file("b.lace", one_purl)
    lace = start("")
    press(lace, "kkkOs\r", "Open a chart")
    press(lace, "b.lace\r", "Row 1 (RS): p1.")
    expect read_file("untitled.lace") == three_knits
  })
}

test "after Esc or a failed save on the way out, a later save only saves" with scenarios {
  play(() => {
    lace = start("")
    press(lace, "kkkqs", "Save the chart as")
    if each(false, true) {
      press(lace, "{clear_line}no/a.lace\r", "Not saved")
    } else {
      type_and_wait(lace, escape)
    }

    press(lace, "s\r", "Saved untitled.lace.")
    press(lace, "p", "k3, p1")
    expect read_file("untitled.lace") == three_knits
  })
}

test "if the save fails, the chart stays open" with scenarios {
  play(() => {
    lace = start("missing/a.lace")
    press(lace, "kqs", "Not saved")
    press(lace, "S{clear_line}a.lace\r", "Saved a.lace.")
    finish(lace, "q")
  })
}

test "wherever the disk fails during a save, it quits only if the chart is safely written"
    with Fs, Disk, FileInfo, FileControl = FakeDisk.new() {
  before = storage.encode(chart_of(["k"]))
  after = storage.encode(chart_of(["p"]))
  io.save("a", before)
  var editor = Editor(Workspace.from_file("a"), (60, 12))
  Fs.failing_changes = [each(0..10)]
  editor.press("pqs")
  has_quit = editor.has_quit()
  expect has_quit or (editor.screen().contains("Not saved") and editor.screen().starts_with(" a*"))

  Disk.restart(each(0..10))
  expect io.read_text("a") == after or (not has_quit and io.read_text("a") == before)
}
