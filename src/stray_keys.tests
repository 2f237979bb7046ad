// Keys that mustn't reach the chart, because they're pasted, come with Alt or belong to a name.
import server/scenarios { read_file, write_file }
import ./keyboard {
  alt, alt_keys, backspace, clear_line, control_c, control_z, escape, pasted, plain_keys,
}
import ./main { finish, play, press, screen, start, type_and_wait }

test "Alt-Backspace leaves a box for a name open, and the chart as it was" with scenarios {
  play(() => {
    lace = start("a.lace")
    press(lace, "k(o/3)ks", "Saved a.lace.")
    saved = read_file("a.lace")
    for (key, title) in [("O", "Open a chart"), ("e", "Export the"), ("S", "Save the chart as")] {
      type_and_wait(lace, key + alt(backspace))
      expect screen(lace).contains(title) and screen(lace).starts_with(" a.lace ")
      if key != "S" { type_and_wait(lace, escape) }
    }

    press(lace, "{clear_line}shawl.lace\r", "Saved shawl.lace.")
    expect screen(lace).contains("· / ○ / ○ / ○ ·    1←")
    expect read_file("a.lace") == saved and read_file("shawl.lace") == saved
    expect read_file("a.txt") is none
  })
}

test "Alt-B, Alt-F, Alt-D and Alt-Backspace leave the chart as it was saved" with scenarios {
  play(() => {
    lace = start("a.lace")
    press(lace, "kk(o\\kkbks", "Saved a.lace.")
    type_and_wait(lace, alt("b") + alt("f") + alt("d") + alt(backspace))
    expect screen(lace).contains("·[· · \\ ○]· ·    1←")
    finish(lace, "q")
  })
}

test "no key does anything with Alt, on the chart or at a question" with scenarios {
  play(() => {
    write_file("a.txt", "my notes")
    lace = start("a.lace")
    press(lace, "kk(o\\kkbk\r\r(pp", "a.lace*")
    type_and_wait(lace, each("", "12", "n", "?", "q", "O", "e\r"))
    before = screen(lace)
    for key in alt_keys() {
      type_and_wait(lace, key)
      expect (key, screen(lace)) == (key, before)
    }

    expect lace.exit_code() is none
    expect read_file("a.lace") is none and read_file("a.txt") == "my notes"
  })
}

test "only Esc, Enter and Ctrl-C get out of a box for a name" with scenarios {
  play(() => {
    lace = start("a.lace")
    press(lace, "k(o/3)ks", "Saved a.lace.")
    (before, saved) = (screen(lace), read_file("a.lace"))
    (opener, title) = each(("S", "Save the chart as"), ("O", "Open a chart"), ("e", "Export the"))
    press(lace, opener, title)

    // Ctrl-Z would suspend the editor.
    for key in alt_keys() + plain_keys() {
      if not ["\r", control_c, control_z].has(key) { type_and_wait(lace, key) }
    }

    expect screen(lace).contains(title)
    type_and_wait(lace, escape)
    expect screen(lace) == before and read_file("a.lace") == saved and read_file("a.txt") is none
  })
}

test "pasted text places no stitches, and gives no commands" with scenarios {
  play(() => {
    lace = start("a.lace")
    press(lace, "kk", "Row 1 (RS): k2. ")
    before = screen(lace)
    type_and_wait(lace, pasted("pppDq"))
    expect screen(lace) == before and lace.exit_code() is none

    press(lace, "s", "Saved a.lace.")
    expect read_file("a.lace") == `{"knitting":"flat","rows":[["knit","knit"]]}`
  })
}

test "Esc twice, sent together, is Esc and not Alt" with scenarios {
  play(() => {
    lace = start("a.lace")
    for (keys, shown) in [("k(o/", "( repeat"), ("S", "Save the chart as")] {
      press(lace, keys, shown)
      type_and_wait(lace, escape + escape)
      expect not screen(lace).contains(shown) and screen(lace).contains("/ ○ ·    1←")
    }
  })
}
