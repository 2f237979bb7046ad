// These tests run the real main on a simulated machine.
import tasks
import extra/tui
import server/scenarios {
  HostProcess, becomes_true, main_host, read_file, run_command, start_command, write_file,
}
import ./keyboard {
  alt, alt_keys, backspace, clear_line, control_c, control_z, escape, home, left, page_down,
  plain_keys, up,
}
import ./samples { one_knit }

// Runs a scene on a machine that has the editor installed.
pub fn play(scene: fn()) { scenarios.run(main, autostart: false, scene) }

pub fn screen(lace: HostProcess) -> Text {
  var pane = tui.Pane.new(80, 24, 0)
  _ = pane.push(lace.terminal_output().bytes)
  pane.frame(0).text()
}

pub fn start(arguments: Str) -> HostProcess {
  lace = start_command(arguments, has_terminal: true)
  press(lace, "", "uses leaves")
  lace
}

// Types the keys, and waits for the screen to show the text.
pub fn press(lace: HostProcess, keys: Str, expected: Str) {
  lace.type_text(keys)
  expect becomes_true(2s, () => screen(lace).contains(expected))
}

// Types the keys, and gives the editor time to act on them. With a key hard behind it, Esc is Alt.
pub fn type_and_wait(lace: HostProcess, keys: Str) {
  lace.type_text(keys)
  _ = tasks.sleep(100ms)
}

pub fn finish(lace: HostProcess, keys: Str) {
  lace.type_text(keys)
  expect lace.wait_for_exit(2s) == 0
}

// Types the keys, exports the chart, and returns what's written.
pub fn export_after(lace: HostProcess, keys: Str, name: Str) -> Text {
  press(lace, "{keys}e{clear_line}{name}\r", "Exported {name}")
  read_file("./{name}") else panic("there's no export")
}

test "the instructions are exported, and a flag goes with them" with scenarios {
  play(() => {
    lace = start("a.lace")
    press(lace, "3k\re\r", "Exported a.txt.")
    expect read_file("a.txt") is some(text) and text.contains("Row 2 (WS): p3. (3 sts)\n")
    press(lace, "/e\r", "Exported a.txt, with 1 row flagged.")
    expect read_file("a.txt") is some(text)
      and text.starts_with("!! The counts don't add up in row 2.")

    // An export isn't a save.
    press(lace, "q", "Unsaved changes")
  })
}

test "a file that isn't a chart is left alone" with scenarios {
  play(() => {
    write_file("list", "milk")
    outcome = run_command("list")
    expect outcome.exit_code == 1 and outcome.stderr.contains("list isn't a chart")
    expect read_file("list") == "milk"
  })
}

test "the reason that a file isn't a chart is readable" with scenarios {
  play(() => {
    write_file("a.lace", one_knit.replace(`"knit"`, `"bobble"`))
    expect run_command("a.lace").stderr.starts_with(`lace: a.lace isn't a chart: "rows[0][0]": `)
  })
}

test "a chart that can't be read isn't taken for a new one" with scenarios {
  play(() => {
    write_file("a.lace", one_knit)
    main_host().edit_disk(disk => disk.denied = ["a.lace"])
    outcome = run_command("a.lace")
    expect outcome.exit_code == 1 and outcome.stderr.contains("a.lace")
  })
}

test "it says so if there's no terminal" with scenarios {
  play(() => {
    outcome = run_command("")
    expect outcome.exit_code == 1 and outcome.stderr.contains("can't use the terminal")
  })
}

test "a boxed chart is exported, reopened and turned over" with scenarios {
  play(() => {
    first = start("a.lace")
    pattern = export_after(first, "kk(o\\kkbk\r", "1.txt")
    expect pattern.starts_with("""
      Cast on a multiple of 4 stitches plus 3, and work flat.

      Row 1 (RS): k2, *yo, ssk, k2; rep from * to last st, k1. (4 sts per repeat + 3)
      Row 2 (WS): p to end. (4 sts per repeat + 3)
      """)
    finish(first, "sq")

    second = start("a.lace")
    expect screen(second).contains("·[· · \\ ○]· ·    1←")
      and screen(second).contains("·[· · · ·]· ·    2→")
    expect export_after(second, "", "2.txt") == pattern
    press(second, "{up}b", "· · · · · · · !  2→")
    expect screen(second).contains("a.lace*")
    press(second, "u", "all rows add up")
    expect not screen(second).contains("a.lace*")

    expect export_after(second, "f", "3.txt").contains("""
      Row 1 (WS): p1, *p2, ssp, yo; rep from * to last 2 sts, p2. (4 sts per repeat + 3)
      Row 2 (RS): k to end. (4 sts per repeat + 3)
      """)
  })
}

test "an export warns of a repeat that fits only the chart's own width" with scenarios {
  play(() => {
    pattern = export_after(start("a.lace"), "k(4kbk\rkokkk/", "a.txt")
    expect pattern.starts_with("!! The counts don't add up in row 2.")
    expect pattern.lines().has(
      "Row 2 (WS): p2tog, *p3, yo; rep from * to last st, p1. (4 sts per repeat + 2) !! This row's repeat needs 3 loops, but the repeat below leaves 4."
    )
  })
}

test "the words follow a box as it's edited, erased and brought back" with scenarios {
  play(() => {
    lace = start("a.lace")
    boxed = export_after(lace, "k(o/bki{home}{left}p{left}t", "1.txt")
    expect boxed.lines().has(
      "Row 1 (RS): k1, p1, *yo, ktbl, k2tog; rep from * to last st, k1. (3 sts per repeat + 3)"
    )
    expect export_after(lace, "{left}3{backspace}", "2.txt")
      .lines()
      .has("Row 1 (RS): k1, p1, k1. (3 sts)")
    expect export_after(lace, "u", "3.txt") == boxed
  })
}

test "Enter above a box that uses no loops flags nothing" with scenarios {
  play(() => {
    lace = start("a.lace")
    pattern = export_after(lace, "k(obk\r", "a.txt")
    expect pattern.lines().has("Row 2 (WS): p3. (3 sts)") and not pattern.contains("!!")
    for shown in ["·[○]·    1←", "· · ·    2→", "all rows add up"] {
      expect screen(lace).contains(shown)
    }
  })
}

test "the export refers to the lowest like row, and follows a change to it" with scenarios {
  play(() => {
    lace = start("a.lace")
    expect export_after(lace, "k(o/3)k\r\rk(\\o3)k\r\rk(o/3)k\r", "1.txt").contains("""
      Row 1 (RS): k1, (yo, k2tog) 3 times, k1. (8 sts)
      Row 2 (WS): p8. (8 sts)
      Row 3 (RS): k1, (ssk, yo) 3 times, k1. (8 sts)
      Row 4 (WS): p8. (8 sts)
      Row 5 (RS): same as row 1. (8 sts)
      Row 6 (WS): p8. (8 sts)
      """)
    expect screen(lace).contains("Row 5 (RS): k1, (yo,") and not screen(lace).contains("same as")

    longer = export_after(lace, "\rk(o/3)k", "2.txt")
    for row in [5, 7] {
      expect longer.lines().has("Row {row} (RS): same as row 1. (8 sts)")
    }

    changed = export_after(lace, "{page_down}{home}p", "3.txt")
    expect changed.lines().has("Row 1 (RS): p1, (yo, k2tog) 3 times, k1. (8 sts)")
    expect changed.lines().has("Row 5 (RS): k1, (yo, k2tog) 3 times, k1. (8 sts)")
    expect changed.lines().has("Row 7 (RS): same as row 5. (8 sts)")
  })
}

test "rounds, rows with gaps, boxed rows and wrong-side rows refer back" with scenarios {
  play(() => {
    expect export_after(start(""), "ffo/kkdd", "round.txt").contains("""
      Rnd 1: yo, k2tog, k2. (4 sts)
      Rnd 2: same as rnd 1. (4 sts)
      Rnd 3: same as rnd 1. (4 sts)
      """)
    gaps = export_after(start(""), "xko/kx\r\rcko/k", "gaps.txt")
    expect gaps.lines().has("Row 3 (RS): same as row 1. (4 sts)")
    expect export_after(start(""), "kk(o\\kkbk\r\rkko\\\r", "boxed.txt").contains("""
      Row 1 (RS): k2, *yo, ssk, k2; rep from * to last st, k1. (4 sts per repeat + 3)
      Row 2 (WS): p to end. (4 sts per repeat + 3)
      Row 3 (RS): same as row 1. (4 sts per repeat + 3)
      Row 4 (WS): p to end. (4 sts per repeat + 3)
      """)
    expect export_after(start(""), "6k\rp4kp\r\rp4kp", "wrong.txt").contains("""
      Row 1 (RS): k6. (6 sts)
      Row 2 (WS): k1, p4, k1. (6 sts)
      Row 3 (RS): k6. (6 sts)
      Row 4 (WS): same as row 2. (6 sts)
      """)
  })
}

test "Alt-Backspace leaves a box for a name open, and the chart as it was" with scenarios {
  play(() => {
    lace = start("a.lace")
    press(lace, "k(o/3)ks", "Saved a.lace.")
    saved = read_file("a.lace")
    for (key, title) in [("O", "Open a chart"), ("e", "Export the"), ("S", "Save the chart as")] {
      type_and_wait(lace, key + alt(backspace))
      expect screen(lace).contains(title) and screen(lace).starts_with(" a.lace ")
      if key != "S" { type_and_wait(lace, escape) }
    }

    press(lace, "{clear_line}shawl.lace\r", "Saved shawl.lace.")
    expect screen(lace).contains("· / ○ / ○ / ○ ·    1←")
    expect read_file("a.lace") == saved and read_file("shawl.lace") == saved
    expect read_file("a.txt") is none
  })
}

test "Alt-B, Alt-F, Alt-D and Alt-Backspace leave the chart as it was saved" with scenarios {
  play(() => {
    lace = start("a.lace")
    press(lace, "kk(o\\kkbks", "Saved a.lace.")
    type_and_wait(lace, alt("b") + alt("f") + alt("d") + alt(backspace))
    expect screen(lace).contains("·[· · \\ ○]· ·    1←")
    finish(lace, "q")
  })
}

test "no key does anything with Alt, on the chart or at a question" with scenarios {
  play(() => {
    write_file("a.txt", "my notes")
    lace = start("a.lace")
    press(lace, "kk(o\\kkbk\r\r(pp", "a.lace*")
    type_and_wait(lace, each("", "12", "n", "?", "q", "O", "e\r"))
    before = screen(lace)
    for key in alt_keys() {
      type_and_wait(lace, key)
      expect (key, screen(lace)) == (key, before)
    }

    expect lace.exit_code() is none
    expect read_file("a.lace") is none and read_file("a.txt") == "my notes"
  })
}

test "only Esc, Enter and Ctrl-C get out of a box for a name" with scenarios {
  play(() => {
    lace = start("a.lace")
    press(lace, "k(o/3)ks", "Saved a.lace.")
    (before, saved) = (screen(lace), read_file("a.lace"))
    (opener, title) = each(("S", "Save the chart as"), ("O", "Open a chart"), ("e", "Export the"))
    press(lace, opener, title)

    // Ctrl-Z would suspend the editor.
    for key in alt_keys() + plain_keys() {
      if not ["\r", control_c, control_z].has(key) { type_and_wait(lace, key) }
    }

    expect screen(lace).contains(title)
    type_and_wait(lace, escape)
    expect screen(lace) == before and read_file("a.lace") == saved and read_file("a.txt") is none
  })
}

const refusal = "A count can't be more than 9999."

test "a count that's too large is refused, and the next one works" with scenarios {
  play(() => {
    lace = start("a.lace")
    press(lace, "123456k", refusal)
    expect screen(lace).contains("no stitches") and screen(lace).starts_with(" a.lace ")
    press(lace, "2k", "Row 1 (RS): k2. ")
    expect not screen(lace).contains(refusal)

    press(lace, "12345{backspace}", refusal)
    press(lace, "12345\rs", "Saved a.lace.")
    expect read_file("a.lace") == `{"knitting":"flat","rows":[["knit","knit"],["knit","knit"]]}`
  })
}

test "a repeat stays open after a count that's too large" with scenarios {
  play(() => {
    lace = start("a.lace")
    press(lace, "(o/123456)", refusal)
    expect screen(lace).contains("Row 1 (RS): yo, k2tog. ") and screen(lace).contains("( repeat")
    expect export_after(lace, "3)", "a.txt").contains("Row 1 (RS): (yo, k2tog) 3 times. ")
  })
}
