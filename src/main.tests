// Runs the real main on a simulated machine. The tests here are about starting it, and those for
// each other rule are in a file that's named for the rule.
import tasks
import extra/tui
import server/scenarios {
  HostProcess, becomes_true, main_host, read_file, run_command, start_command, write_file,
}
import ./keyboard { clear_line }
import ./samples { one_knit }

// Runs a scene on a machine that has the editor installed.
pub fn play(scene: fn()) { scenarios.run(main, autostart: false, scene) }

pub fn screen(lace: HostProcess) -> Text {
  var pane = tui.Pane.new(80, 24, 0)
  _ = pane.push(lace.terminal_output().bytes)
  pane.frame(0).text()
}

pub fn start(arguments: Str) -> HostProcess {
  lace = start_command(arguments, has_terminal: true)
  press(lace, "", "uses leaves")
  lace
}

// Types the keys, and waits for the screen to show the text.
pub fn press(lace: HostProcess, keys: Str, expected: Str) {
  lace.type_text(keys)
  expect becomes_true(2s, () => screen(lace).contains(expected))
}

// Types the keys, and gives the editor time to act on them. With a key hard behind it, Esc is Alt.
pub fn type_and_wait(lace: HostProcess, keys: Str) {
  lace.type_text(keys)
  _ = tasks.sleep(100ms)
}

pub fn finish(lace: HostProcess, keys: Str) {
  lace.type_text(keys)
  expect lace.wait_for_exit(2s) == 0
}

// Types the keys, exports the chart, and returns what's written.
pub fn export_after(lace: HostProcess, keys: Str, name: Str) -> Text {
  press(lace, "{keys}e{clear_line}{name}\r", "Exported {name}")
  read_file("./{name}") else panic("there's no export")
}

test "README.md's first chart is flagged, mended, saved and exported" with scenarios {
  play(() => {
    lace = start("leaf.lace")
    press(lace, "k(o\\3k/ok)\r\rk(ko\\k/okk)\r\rk(kkoao3k)\r/", "· · / !  6→   18     17")
    press(lace, "u", "all rows add up")
    press(lace, "s", "Saved leaf.lace.")
    finish(lace, "e\rq")
    expect read_file("leaf.txt") is some(pattern) and pattern.starts_with("""
      Cast on 17 stitches, and work flat.

      Row 1 (RS): (k1, yo, ssk, k3, k2tog, yo) twice, k1. (17 sts)
      Row 2 (WS): p17. (17 sts)
      Row 3 (RS): (k2, yo, ssk, k1, k2tog, yo, k1) twice, k1. (17 sts)
      Row 4 (WS): p17. (17 sts)
      Row 5 (RS): (k3, yo, cdd, yo, k2) twice, k1. (17 sts)
      Row 6 (WS): p17. (17 sts)
      """)
  })
}

test "a file that isn't a chart is left alone" with scenarios {
  play(() => {
    write_file("list", "milk")
    outcome = run_command("list")
    expect outcome.exit_code == 1 and outcome.stderr.contains("list isn't a chart")
    expect read_file("list") == "milk"
  })
}

test "the reason that a file isn't a chart is readable" with scenarios {
  play(() => {
    write_file("a.lace", one_knit.replace(`"knit"`, `"bobble"`))
    expect run_command("a.lace").stderr.starts_with(`lace: a.lace isn't a chart: "rows[0][0]": `)
  })
}

test "a chart that can't be read isn't taken for a new one" with scenarios {
  play(() => {
    write_file("a.lace", one_knit)
    main_host().edit_disk(disk => disk.denied = ["a.lace"])
    outcome = run_command("a.lace")
    expect outcome.exit_code == 1 and outcome.stderr.contains("a.lace")
  })
}

test "it says so if there's no terminal" with scenarios {
  play(() => {
    outcome = run_command("")
    expect outcome.exit_code == 1 and outcome.stderr.contains("can't use the terminal")
  })
}
