// Boxing a pattern repeat with the keys, and what the export then says.
import server/scenarios
import ./keyboard { backspace, home, left, up }
import ./main { export_after, finish, play, press, screen, start }

test "a boxed chart is exported, reopened and turned over" with scenarios {
  play(() => {
    first = start("a.lace")
    pattern = export_after(first, "kk(o\\kkbk\r", "1.txt")
    expect pattern.starts_with("""
      Cast on a multiple of 4 stitches plus 3, and work flat.

      Row 1 (RS): k2, *yo, ssk, k2; rep from * to last st, k1. (4 sts per repeat + 3)
      Row 2 (WS): p to end. (4 sts per repeat + 3)
      """)
    finish(first, "sq")

    second = start("a.lace")
    expect screen(second).contains("·[· · \\ ○]· ·    1←")
      and screen(second).contains("·[· · · ·]· ·    2→")
    expect export_after(second, "", "2.txt") == pattern
    press(second, "{up}b", "· · · · · · · !  2→")
    expect screen(second).contains("a.lace*")
    press(second, "u", "all rows add up")
    expect not screen(second).contains("a.lace*")

    expect export_after(second, "f", "3.txt").contains("""
      Row 1 (WS): p1, *p2, ssp, yo; rep from * to last 2 sts, p2. (4 sts per repeat + 3)
      Row 2 (RS): k to end. (4 sts per repeat + 3)
      """)
  })
}

test "an export warns of a repeat that fits only the chart's own width" with scenarios {
  play(() => {
    pattern = export_after(start("a.lace"), "k(4kbk\rkokkk/", "a.txt")
    expect pattern.starts_with("!! The counts don't add up in row 2.")
    expect pattern.lines().has(
      "Row 2 (WS): p2tog, *p3, yo; rep from * to last st, p1. (4 sts per repeat + 2) !! This row's repeat needs 3 loops, but the repeat below leaves 4."
    )
  })
}

test "the words follow a box as it's edited, erased and brought back" with scenarios {
  play(() => {
    lace = start("a.lace")
    boxed = export_after(lace, "k(o/bki{home}{left}p{left}t", "1.txt")
    expect boxed.lines().has(
      "Row 1 (RS): k1, p1, *yo, ktbl, k2tog; rep from * to last st, k1. (3 sts per repeat + 3)"
    )
    expect export_after(lace, "{left}3{backspace}", "2.txt")
      .lines()
      .has("Row 1 (RS): k1, p1, k1. (3 sts)")
    expect export_after(lace, "u", "3.txt") == boxed
  })
}

test "Enter above a box that uses no loops flags nothing" with scenarios {
  play(() => {
    lace = start("a.lace")
    pattern = export_after(lace, "k(obk\r", "a.txt")
    expect pattern.lines().has("Row 2 (WS): p3. (3 sts)") and not pattern.contains("!!")
    for shown in ["·[○]·    1←", "· · ·    2→", "all rows add up"] {
      expect screen(lace).contains(shown)
    }
  })
}
