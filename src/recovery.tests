// Keeping unsaved changes when the knitter can't be asked about them. test/hangup.py and
// test/ctrl_c.py try the same on a real terminal.
import server/scenarios { main_host, read_file, write_file }
import ./keyboard { control_c }
import ./main { play, press, start }
import ./samples { one_knit, one_purl }

test "a signal leaves unsaved changes in a new file" with scenarios {
  play(() => {
    write_file("a.lace", one_purl)
    write_file("a.recovered-1.lace", "earlier")
    lace = start("a.lace")
    press(lace, "k", "a.lace*")
    lace.signal(each(:term, :hup))
    expect lace.wait_for_exit(2s) is some(code) and code != 0
    expect read_file("a.recovered-2.lace") == one_knit
    expect read_file("a.lace") == one_purl and read_file("a.recovered-1.lace") == "earlier"

    // This leaves the terminal's alternate screen.
    expect lace.terminal_output().contains("\x1b[?1049l")
  })
}

test "the changes to a chart with a long name are recovered too" with scenarios {
  play(() => {
    lace = start("x".repeat(245) + ".lace")
    press(lace, "k", "k1")
    lace.signal(:hup)
    expect lace.wait_for_exit(2s) is not none
    expect lace.terminal_output().contains("the unsaved changes are in")
  })
}

test "a second Ctrl-C quits, and keeps the changes" with scenarios {
  play(() => {
    lace = start("")
    lace.type_text("k{control_c}{control_c}")
    expect lace.wait_for_exit(2s) == 130 and read_file("untitled.recovered-1.lace") == one_knit
  })
}

test "a signal leaves no recovery file if everything is saved" with scenarios {
  play(() => {
    lace = start("a.lace")
    press(lace, "ks", "Saved a.lace.")
    lace.signal(:hup)
    expect lace.wait_for_exit(2s) is not none and read_file("a.recovered-1.lace") is none
  })
}

test "changes that can't be saved anywhere are printed" with scenarios {
  play(() => {
    main_host().edit_disk(disk => disk.free_bytes = 0)
    lace = start("a.lace")
    press(lace, "ks", "Not saved")
    lace.type_text("{control_c}{control_c}")
    expect lace.wait_for_exit(2s) == 130 and lace.terminal_output().contains(one_knit)
  })
}
