import server/scenarios
import ./charts { Knitting }
import ./keyboard { home, page_down }
import ./main { export_after, play, screen, start }
import ./samples { chart_of }

fn found(rows: [Str], knitting: Knitting = :round) -> List<Size?> {
  targets(chart_of(rows, knitting))
}

test "a row that comes again refers to the lowest one" {
  expect found(["o/", "/o", "o/", "/o", "o/"]) == [none, none, 0, 1, 0]
}

test "cells with no stitch make no difference" {
  expect found(["xko/x", "ko/", "kxo/"]) == [none, 0, 0]
  expect found(["k(o/)", "xk(xo/)", "kx(o/x)"]) == [none, 0, 0]
}

test "a row of all knits, all purls or no stitches is written out" {
  row = each("kk", "pp", "kxk", "p(p)", "", "xx")
  expect found([row, row, row], each(Knitting.all)) == [none, none, none]
}

test "a row that's all of any other stitch refers back" { expect found(["tt", "tt"]) == [none, 0] }

test "a row refers to the other side only if the hands work both the same" {
  flat = each(Knitting.flat, Knitting.flat_from_wrong_side)
  expect found(["ko/k", "ko/k", "ko/k", "ko/k"], flat) == [none, none, 0, 1]
  expect found(["kkpp", "kkpp", "kkpp", "kkpp"], flat) == [none, 0, 0, 0]
  expect found(["k(kp)p", "k(kp)p"], flat) == [none, 0]
  expect found(["(kp)kp", "(kp)kp", "kkkk", "kp(kp)"], flat) == [none, none, none, 0]
}

test "the same words aren't enough, if the charted stitches differ" {
  expect found(["kpk", "pkp"], :flat) == [none, none]
}

test "a row whose box gives it other words is written out" {
  expect found(["k(o/)kk", "k(o/k)k", "ko/kk", "k(o/k)k", "ko/kk"]) == [none, none, none, 1, 2]
  expect found(["(o/)o/", "o/(o/)"]) == [none, none]
}

test "a box makes no difference where it doesn't change the words" {
  expect found(["p(kk)kp", "pk(kk)p", "p(k)kkp"]) == [none, 0, 0]
  expect found(["k(o)/", "ko/"]) == [none, 0]
}

test "the export refers to the lowest like row, and follows a change to it" with scenarios {
  play(() => {
    lace = start("a.lace")
    expect export_after(lace, "k(o/3)k\r\rk(\\o3)k\r\rk(o/3)k\r", "1.txt").contains("""
      Row 1 (RS): k1, (yo, k2tog) 3 times, k1. (8 sts)
      Row 2 (WS): p8. (8 sts)
      Row 3 (RS): k1, (ssk, yo) 3 times, k1. (8 sts)
      Row 4 (WS): p8. (8 sts)
      Row 5 (RS): same as row 1. (8 sts)
      Row 6 (WS): p8. (8 sts)
      """)
    expect screen(lace).contains("Row 5 (RS): k1, (yo,") and not screen(lace).contains("same as")

    longer = export_after(lace, "\rk(o/3)k", "2.txt")
    for row in [5, 7] {
      expect longer.lines().has("Row {row} (RS): same as row 1. (8 sts)")
    }

    changed = export_after(lace, "{page_down}{home}p", "3.txt")
    expect changed.lines().has("Row 1 (RS): p1, (yo, k2tog) 3 times, k1. (8 sts)")
    expect changed.lines().has("Row 5 (RS): k1, (yo, k2tog) 3 times, k1. (8 sts)")
    expect changed.lines().has("Row 7 (RS): same as row 5. (8 sts)")
  })
}

test "rounds, rows with gaps, boxed rows and wrong-side rows refer back" with scenarios {
  play(() => {
    expect export_after(start(""), "ffo/kkdd", "round.txt").contains("""
      Rnd 1: yo, k2tog, k2. (4 sts)
      Rnd 2: same as rnd 1. (4 sts)
      Rnd 3: same as rnd 1. (4 sts)
      """)
    gaps = export_after(start(""), "xko/kx\r\rcko/k", "gaps.txt")
    expect gaps.lines().has("Row 3 (RS): same as row 1. (4 sts)")
    expect export_after(start(""), "kk(o\\kkbk\r\rkko\\\r", "boxed.txt").contains("""
      Row 1 (RS): k2, *yo, ssk, k2; rep from * to last st, k1. (4 sts per repeat + 3)
      Row 2 (WS): p to end. (4 sts per repeat + 3)
      Row 3 (RS): same as row 1. (4 sts per repeat + 3)
      Row 4 (WS): p to end. (4 sts per repeat + 3)
      """)
    expect export_after(start(""), "6k\rp4kp\r\rp4kp", "wrong.txt").contains("""
      Row 1 (RS): k6. (6 sts)
      Row 2 (WS): k1, p4, k1. (6 sts)
      Row 3 (RS): k6. (6 sts)
      Row 4 (WS): same as row 2. (6 sts)
      """)
  })
}
