import ./samples { chart_of, typed }

fn draft(rows: [Str], row: Size, column: Size) -> Draft {
  Draft { chart: chart_of(rows), row, column }
}

test "stitches replace those at the cursor, or push them along" {
  start = draft(["kkk", "ppp"], 1, 2)
  expect start.with_stitches(typed("o/"), :overwrite) == draft(["kkk", "ppo/"], 1, 4)
  expect start.with_stitches(typed("o/"), :insert) == draft(["kkk", "ppo/p"], 1, 4)
}

test "erasing stops at the ends of the row" {
  start = draft(["kpo/"], 0, 2)
  expect start.without_next(1) == draft(["kp/"], 0, 2)
  expect start.without_next(9) == draft(["kp"], 0, 2)
  expect start.without_previous(1) == draft(["ko/"], 0, 1)
  expect start.without_previous(9) == draft(["o/"], 0, 0)
}

test "the cursor stays on the chart" {
  start = draft(["kkkk", "k"], 0, 3)
  expect start.moved_to(5, 3) == draft(["kkkk", "k"], 1, 1)
  expect start.moved_to(-1, -1) == draft(["kkkk", "k"], 0, 0)
}

test "a plain row keeps the gaps of the row below" {
  expect draft(["xowa", "p"], 0, 2).with_plain_row() == draft(["xowa", "xkkkkk", "p"], 1, 0)
}

test "a plain row always adds up" (row: List<Stitch>) {
  start = Draft { chart: Chart { knitting: :flat, rows: [Frozen.of(Row { stitches: row })] } }
  expect start.with_plain_row().chart.flagged_rows().is_empty()
}

test "rows are copied and removed" {
  expect draft(["ko", "p"], 0, 1).with_row_copied() == draft(["ko", "ko", "p"], 1, 1)
  expect draft(["k", "ppp"], 1, 3).without_row() == draft(["k"], 0, 1)
  expect draft(["kk"], 0, 1).without_row() == draft([""], 0, 0)
}

test "the search for a flag goes up, and then starts again from the bottom" {
  rows = ["k", "kk", "kk", "k"]
  expect draft(rows, 1, 0).at_next_flag() == draft(rows, 3, 0)
  expect draft(rows, 3, 0).at_next_flag() == draft(rows, 1, 0)
  expect draft(["k", "k"], 0, 0).at_next_flag() is none
}

test "overwriting leaves a box where it is" {
  expect draft(["k(kk)"], 0, 0).with_stitches(typed("pppp"), :overwrite) == draft(["p(pp)p"], 0, 4)
}

test "a stitch that's inserted at either edge of a box is outside it" {
  for column, row in ["pk(o/)k", "kp(o/)k", "k(op/)k", "k(o/)pk", "k(o/)kp"] {
    expect draft(["k(o/)k"], 0, column).with_stitches([:purl], :insert)
      == draft([row], 0, column + 1)
  }
}

test "erasing moves a box, shrinks it or removes it" {
  for column, row in ["(o/t)kp", "k(/t)kp", "kp(t)kp", "kp(o)kp", "kp(o/)p", "kp(o/t)"] {
    expect draft(["kp(o/t)kp"], 0, column).without_next(2) == draft([row], 0, column)
    expect draft(["kp(o/t)kp"], 0, column + 2).without_previous(2) == draft([row], 0, column)
  }

  expect draft(["k(o/)k"], 0, 1).without_next(2) == draft(["kk"], 0, 1)
  expect draft(["k(o/)k"], 0, 1).without_row() == draft([""], 0, 0)
}

test "a new row is boxed above the box below" {
  expect draft(["w(xwa)k"], 0, 0).with_plain_row() == draft(["w(xwa)k", "kkk(xkkkk)k"], 1, 0)
  expect draft(["k(o/)"], 0, 0).with_row_copied() == draft(["k(o/)", "k(o/)"], 1, 0)
}

test "a plain row has no box above one that uses no loops, though a copy has" {
  expect draft(["k(o)k"], 0, 0).with_plain_row() == draft(["k(o)k", "kkk"], 1, 0)
  expect draft(["k(xm)"], 0, 0).with_plain_row() == draft(["k(xm)", "kxk"], 1, 0)
  expect draft(["(x)k"], 0, 0).with_plain_row() == draft(["(x)k", "xk"], 1, 0)
  expect draft(["k(o)k"], 0, 0).with_row_copied() == draft(["k(o)k", "k(o)k"], 1, 0)
}
