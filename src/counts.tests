// The keys' model, in keys.tests, also tries every key after counts of every size.
import system { FakeDisk }
import server/scenarios { read_file }
import ./app { after_typing, charted }
import ./editors { Editor }
import ./keyboard { backspace, control_c, control_s, escape }
import ./main { export_after, play, press, screen, start, type_and_wait }
import ./samples { chart_of }
import ./workspace { Workspace }

const refusal_text = "A count can't be more than 9999."

test "a count places that many of one stitch, as one change" {
  expect charted("12kp") == chart_of(["kkkkkkkkkkkkp"])
  expect charted("p12ku") == chart_of(["p"])
  expect charted("0k") == chart_of([""]) and charted("02k") == chart_of(["kk"])
}

test "too many stitches at once are refused" {
  expect after_typing("10000").message() == refusal_text
  expect after_typing("(9999k)").history.now.stitches().size == 19998
  expect after_typing("(5000k3)").history.now.stitches().size == 5000
}

test "a repeat can't be made no times" {
  state = after_typing("(o/0)")
  expect state.history.now.chart == chart_of(["o/"]) and state.message().starts_with("To repeat")
}

test "a count that's too large is refused, and the next one works" with scenarios {
  play(() => {
    lace = start("a.lace")
    press(lace, "123456k", refusal_text)
    expect screen(lace).contains("no stitches") and screen(lace).starts_with(" a.lace ")
    press(lace, "2k", "Row 1 (RS): k2. ")
    expect not screen(lace).contains(refusal_text)

    press(lace, "12345{backspace}", refusal_text)
    press(lace, "12345\rs", "Saved a.lace.")
    expect read_file("a.lace") == `{"knitting":"flat","rows":[["knit","knit"],["knit","knit"]]}`
  })
}

test "a repeat stays open after a count that's too large" with scenarios {
  play(() => {
    lace = start("a.lace")
    press(lace, "(o/123456)", refusal_text)
    expect screen(lace).contains("Row 1 (RS): yo, k2tog. ") and screen(lace).contains("( repeat")
    expect export_after(lace, "3)", "a.txt").contains("Row 1 (RS): (yo, k2tog) 3 times. ")
  })
}

test "a key for a file or the help drops a count that's too large, and its refusal"
    with Fs, Disk, FileInfo, FileControl = FakeDisk.new() {
  var editor = Editor(Workspace.named("a.lace"))
  key = each("s", control_s, "S", "e", "O", "q", control_c, "?")
  editor.press("p12345" + each("", "6", "k") + key)
  expect editor.state.dialog is not none or editor.state.app.message() == "Saved a.lace."
  expect not editor.state.app.message().contains("A count")

  if editor.state.dialog is not none { editor.press(escape) }
  editor.press("2o")
  expect editor.state.chart() == chart_of(["poo"])
}

test "a key for a file or the help keeps a count that isn't too large" with scenarios {
  play(() => {
    lace = start("a.lace")
    press(lace, "3s", "Saved a.lace.")
    expect screen(lace).lines()[0].contains("× 3")
    press(lace, "k", "Row 1 (RS): k3. ")

    press(lace, "2?", "go back")
    type_and_wait(lace, escape)
    press(lace, "p", "Row 1 (RS): k3, p2. ")
  })
}

test "a repeat that would place too many stitches stays open for a smaller count" with scenarios {
  play(() => {
    lace = start("a.lace")
    press(lace, "(5000k3)", "That would place more than 9999 stitches at once.")
    expect screen(lace).contains("Row 1 (RS): k5000. ") and screen(lace).contains("( repeat")
    press(lace, ")", "Row 1 (RS): k10000.")
    expect not screen(lace).contains("( repeat")
  })
}
