// Saving a chart, naming it and opening it again.
import server/scenarios { read_file, write_file }
import ./keyboard { clear_line, control_c, control_s, escape }
import ./main { finish, play, press, start, type_and_wait }
import ./samples { one_knit, one_purl }

test "a chart is saved, and reopens" with scenarios {
  play(() => {
    first = start("shawl.lace")
    press(first, "ko/\rf", "shawl.lace*")
    press(first, each("s", control_s), "Saved shawl.lace.")
    finish(first, "q")

    second = start("shawl.lace")
    press(second, "", "/ ○ ·    1→")
    finish(second, "q")
  })
}

test "undo and redo reach back past a save and an export" with scenarios {
  play(() => {
    lace = start("a.lace")
    press(lace, "kpouse\ru", "Row 1 (RS): k1. ")
    press(lace, "rr", "k1, p1, yo.")
  })
}

test "a chart is named as it's saved, and another is opened" with scenarios {
  play(() => {
    write_file("b.lace", one_purl)
    lace = start("")
    press(lace, "ks{clear_line}../a.lace\r", "Type a name inside the working folder")
    press(lace, "{clear_line}a.lace\r", "Saved a.lace.")
    expect read_file("a.lace") == one_knit

    press(lace, "oOymissing\r", "Not opened")
    press(lace, "", "k1, yo")
    press(lace, "Oyb.lace\r", "Row 1 (RS): p1.")
    finish(lace, "q")
    expect read_file("a.lace") == one_knit
  })
}

test "the name that save-as offers is the chart's own, in whatever folder" with scenarios {
  play(() => {
    own = each("leaves/a.lace", "/tmp/a.lace")
    write_file(own, one_purl)
    lace = start(own)
    press(lace, "kS\r", "Saved")
    expect read_file(own) == one_knit and read_file("a.lace") is none
  })
}

test "a typed name may be spelled in any way that stays inside the working folder" with scenarios {
  play(() => {
    lace = start("")
    for refused in ["", "..", "b/", "../a.lace", "/tmp/a.lace", "b/../../a.lace"] {
      press(lace, "kS{clear_line}{refused}\r", "Type a name inside the working folder")
      type_and_wait(lace, escape)
      press(lace, "u", "no stitches")
    }

    press(lace, "kS{clear_line}{each("./a.lace", "/here/a.lace")}\r", "Saved a.lace.")
    expect read_file("a.lace") == one_knit and read_file("/tmp/a.lace") is none
  })
}

test "a change between flat and round is saved, or else recovered" with scenarios {
  play(() => {
    write_file("a.lace", one_knit)
    finish(start("a.lace"), "ffqs")
    expect read_file("a.lace") == one_knit.replace("flat", "round")

    lace = start("a.lace")
    lace.type_text("f{control_c}{control_c}")
    expect lace.wait_for_exit(2s) == 130 and read_file("a.recovered-1.lace") == one_knit
  })
}
