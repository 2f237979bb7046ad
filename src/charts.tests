import ./samples { chart_of }

test "a row is flagged if it needs more or fewer loops than the row below leaves" {
  chart = chart_of(["kkkk", "ko/k", "k/kk", "kkk", "okkko", "kak"])
  expect chart.flagged_rows() == [2, 3]
  expect chart.mismatch(2) == Mismatch { needed: 5, provided: 4 }
  expect chart.mismatch(3) == Mismatch { needed: 3, provided: 4 }
}

test "the first row sets the cast-on" {
  chart = chart_of(["oawx"])
  expect chart.cast_on() == 4 and chart.flagged_rows().is_empty()
}

test "an empty row is flagged, and so is the row above it" {
  expect chart_of(["kk", "", "kk"]).flagged_rows() == [1, 2]
  expect Chart.new().flagged_rows().is_empty()
}

test "a cell with no stitch doesn't count" {
  expect chart_of(["xkkx", "okko", "xxkkkk"]).flagged_rows().is_empty()
}

test "a flag gives both counts" {
  expect Mismatch { needed: 1, provided: 3 }.explanation("Row 2")
    == "Row 2 needs 1 loop, but the row below leaves 3."
}

test "a row is flagged if its box uses more or fewer loops than the box below leaves" {
  chart = chart_of(["k(kkkk)k", "k(okkk)/", "(kkkk)kk", "kkkkkk", "k(kk)kkk"])
  expect chart.flagged_rows() == [1, 3, 4]
  expect chart.mismatch(1) == Mismatch { of: :box, needed: 3, provided: 4 }
  expect chart.mismatch(3) == Mismatch { of: :box, needed: 0, provided: 4 }
  expect chart.mismatch(4) == Mismatch { of: :box, needed: 2, provided: 0 }
}

test "if the whole row's count is wrong, the flag is about that" {
  expect chart_of(["k(kk)", "k(kkk)"]).mismatch(1) == Mismatch { of: :row, needed: 4, provided: 3 }
}

test "a box that uses no loops counts as no box" {
  expect chart_of(["k(o)k", "k(xm)kk", "kkkk"]).flagged_rows().is_empty()
  expect chart_of(["k(o)k", "k(k)k"]).mismatch(1) == Mismatch { of: :box, needed: 1, provided: 0 }
}

test "flat knitting works every other row from the wrong side" {
  rows = ["k/o", "k/o", "k/o"]
  right: List<Action> = [:k, :k2tog, :yo]
  wrong: List<Action> = [:yo, :p2tog, :p]
  for (knitting, expected) in [
    (Knitting.flat, [right, wrong, right]),
    (Knitting.flat_from_wrong_side, [wrong, right, wrong]),
    (Knitting.round, [right, right, right]),
  ] {
    for row, actions in expected { expect chart_of(rows, knitting).actions(row) == actions }
  }
}
