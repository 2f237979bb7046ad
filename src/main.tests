// These tests run the real main on a simulated machine.
import tasks
import extra/tui
import server/scenarios {
  HostProcess, becomes_true, main_host, read_file, run_command, start_command, write_file,
}
import ./keyboard { alt, alt_keys, backspace, clear_line, control_c, control_z, escape, plain_keys }
import ./samples { one_knit }

// Runs a scene on a machine that has the editor installed.
pub fn play(scene: fn()) { scenarios.run(main, autostart: false, scene) }

pub fn screen(lace: HostProcess) -> Text {
  var pane = tui.Pane.new(80, 24, 0)
  _ = pane.push(lace.terminal_output().bytes)
  pane.frame(0).text()
}

pub fn start(arguments: Str) -> HostProcess {
  lace = start_command(arguments, has_terminal: true)
  press(lace, "", "uses leaves")
  lace
}

// Types the keys, and waits for the screen to show the text.
pub fn press(lace: HostProcess, keys: Str, expected: Str) {
  lace.type_text(keys)
  expect becomes_true(2s, () => screen(lace).contains(expected))
}

// Types the keys, and gives the editor time to act on them. With a key hard behind it, Esc is Alt.
pub fn type_and_wait(lace: HostProcess, keys: Str) {
  lace.type_text(keys)
  _ = tasks.sleep(100ms)
}

pub fn finish(lace: HostProcess, keys: Str) {
  lace.type_text(keys)
  expect lace.wait_for_exit(2s) == 0
}

// Types the keys, exports the chart, and returns what's written.
pub fn export_after(lace: HostProcess, keys: Str, name: Str) -> Text {
  press(lace, "{keys}e{clear_line}{name}\r", "Exported {name}")
  read_file("./{name}") else panic("there's no export")
}

test "a file that isn't a chart is left alone" with scenarios {
  play(() => {
    write_file("list", "milk")
    outcome = run_command("list")
    expect outcome.exit_code == 1 and outcome.stderr.contains("list isn't a chart")
    expect read_file("list") == "milk"
  })
}

test "the reason that a file isn't a chart is readable" with scenarios {
  play(() => {
    write_file("a.lace", one_knit.replace(`"knit"`, `"bobble"`))
    expect run_command("a.lace").stderr.starts_with(`lace: a.lace isn't a chart: "rows[0][0]": `)
  })
}

test "a chart that can't be read isn't taken for a new one" with scenarios {
  play(() => {
    write_file("a.lace", one_knit)
    main_host().edit_disk(disk => disk.denied = ["a.lace"])
    outcome = run_command("a.lace")
    expect outcome.exit_code == 1 and outcome.stderr.contains("a.lace")
  })
}

test "it says so if there's no terminal" with scenarios {
  play(() => {
    outcome = run_command("")
    expect outcome.exit_code == 1 and outcome.stderr.contains("can't use the terminal")
  })
}

test "Alt-Backspace leaves a box for a name open, and the chart as it was" with scenarios {
  play(() => {
    lace = start("a.lace")
    press(lace, "k(o/3)ks", "Saved a.lace.")
    saved = read_file("a.lace")
    for (key, title) in [("O", "Open a chart"), ("e", "Export the"), ("S", "Save the chart as")] {
      type_and_wait(lace, key + alt(backspace))
      expect screen(lace).contains(title) and screen(lace).starts_with(" a.lace ")
      if key != "S" { type_and_wait(lace, escape) }
    }

    press(lace, "{clear_line}shawl.lace\r", "Saved shawl.lace.")
    expect screen(lace).contains("· / ○ / ○ / ○ ·    1←")
    expect read_file("a.lace") == saved and read_file("shawl.lace") == saved
    expect read_file("a.txt") is none
  })
}

test "Alt-B, Alt-F, Alt-D and Alt-Backspace leave the chart as it was saved" with scenarios {
  play(() => {
    lace = start("a.lace")
    press(lace, "kk(o\\kkbks", "Saved a.lace.")
    type_and_wait(lace, alt("b") + alt("f") + alt("d") + alt(backspace))
    expect screen(lace).contains("·[· · \\ ○]· ·    1←")
    finish(lace, "q")
  })
}

test "no key does anything with Alt, on the chart or at a question" with scenarios {
  play(() => {
    write_file("a.txt", "my notes")
    lace = start("a.lace")
    press(lace, "kk(o\\kkbk\r\r(pp", "a.lace*")
    type_and_wait(lace, each("", "12", "n", "?", "q", "O", "e\r"))
    before = screen(lace)
    for key in alt_keys() {
      type_and_wait(lace, key)
      expect (key, screen(lace)) == (key, before)
    }

    expect lace.exit_code() is none
    expect read_file("a.lace") is none and read_file("a.txt") == "my notes"
  })
}

test "only Esc, Enter and Ctrl-C get out of a box for a name" with scenarios {
  play(() => {
    lace = start("a.lace")
    press(lace, "k(o/3)ks", "Saved a.lace.")
    (before, saved) = (screen(lace), read_file("a.lace"))
    (opener, title) = each(("S", "Save the chart as"), ("O", "Open a chart"), ("e", "Export the"))
    press(lace, opener, title)

    // Ctrl-Z would suspend the editor.
    for key in alt_keys() + plain_keys() {
      if not ["\r", control_c, control_z].has(key) { type_and_wait(lace, key) }
    }

    expect screen(lace).contains(title)
    type_and_wait(lace, escape)
    expect screen(lace) == before and read_file("a.lace") == saved and read_file("a.txt") is none
  })
}

const refusal = "A count can't be more than 9999."

test "a count that's too large is refused, and the next one works" with scenarios {
  play(() => {
    lace = start("a.lace")
    press(lace, "123456k", refusal)
    expect screen(lace).contains("no stitches") and screen(lace).starts_with(" a.lace ")
    press(lace, "2k", "Row 1 (RS): k2. ")
    expect not screen(lace).contains(refusal)

    press(lace, "12345{backspace}", refusal)
    press(lace, "12345\rs", "Saved a.lace.")
    expect read_file("a.lace") == `{"knitting":"flat","rows":[["knit","knit"],["knit","knit"]]}`
  })
}

test "a repeat stays open after a count that's too large" with scenarios {
  play(() => {
    lace = start("a.lace")
    press(lace, "(o/123456)", refusal)
    expect screen(lace).contains("Row 1 (RS): yo, k2tog. ") and screen(lace).contains("( repeat")
    expect export_after(lace, "3)", "a.txt").contains("Row 1 (RS): (yo, k2tog) 3 times. ")
  })
}
