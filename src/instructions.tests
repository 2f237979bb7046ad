import ./charts { Knitting }
import ./patterns { read_back }
import ./rows { Row }
import ./samples { chart_of }
import ./stitches { Stitch }

fn written(keys: Str) -> Text {
  line(chart_of([keys]), 0).phrases.map(phrase_text).join(", ")
}

test "the words unfold to the charted stitches" (
  edge: List<Stitch>,
  inner: List<Stitch>,
  outer: List<Stitch>,
  counts: (u8, u8),
  knitting: Knitting,
) {
  body = inner.first_items(3).repeat(counts.0 % 5) + outer.first_items(4)
  row = edge + body.repeat(counts.1 % 13) + [Stitch.knit]
  chart = Chart { knitting, rows: [Frozen.of(Row { stitches: row })] }
  (_, some(after_heading)) = line(chart, 0).text().cut_text(": ") else panic("no heading")
  expect read_back(after_heading.cut('.').0)
    == chart.actions(0).map(action => action.abbreviation())
}

test "well-known patterns read as they do in books" {
  expect written("kkkkk") == "k5"
  expect written("kkpp".repeat(6)) == "(k2, p2) 6 times"
  expect written("kk" + "o/".repeat(10) + "kk") == "k2, (yo, k2tog) 10 times, k2"
  expect written("k" + "okkkakkkok".repeat(3)) == "(k1, yo, k3, cdd, k3, yo) 3 times, k1"
  expect written("///okokokokokok///".repeat(4))
    == "[(k2tog) 3 times, (yo, k1) 6 times, (k2tog) 3 times] 4 times"
}

test "a large count is written in full" {
  expect written("k".repeat(1200) + "o/".repeat(1002)) == "k1200, (yo, k2tog) 1002 times"
}

test "brackets go only two deep, around at most 100 stitches" {
  nested = written((("o/".repeat(3) + "p").repeat(3) + "t").repeat(3))
  expect nested.count("[") == 1 and nested.count("]") == 1
  expect written(("k".repeat(99) + "o").repeat(3)) == "(k99, yo) 3 times"
  expect written(("k".repeat(100) + "o").repeat(3)) == "k100, yo, k100, yo, k100, yo"
}

test "a repeat that saves nothing isn't used" { expect written("kkokokk") == "k2, yo, k1, yo, k2" }

test "a cell with no stitch doesn't break a run" { expect written("kkxxkoo") == "k3, (yo) twice" }

fn first_row(keys: Str, knitting: Knitting = :flat) -> Text {
  line(chart_of([keys], knitting), 0).text()
}

test "a boxed row repeats from a star, up to the loops that the rest uses" {
  expect first_row("kk(o\\kk)k")
    == "Row 1 (RS): k2, *yo, ssk, k2; rep from * to last st, k1. (4 sts per repeat + 3)"
  expect first_row("kk(o\\kk)k", :flat_from_wrong_side)
    == "Row 1 (WS): p1, *p2, ssp, yo; rep from * to last 2 sts, p2. (4 sts per repeat + 3)"
  expect first_row("(o/)ao")
    == "Row 1 (RS): *yo, k2tog; rep from * to last 3 sts, cdd, yo. (2 sts per repeat + 2)"
  expect first_row("(o/)o")
    == "Row 1 (RS): *yo, k2tog; rep from * to end, yo. (2 sts per repeat + 1)"
  expect first_row("(/)", :round) == "Rnd 1: *k2tog; rep from * to end. (1 st per repeat)"
  expect first_row("o/(o/o/o/)o/")
    == "Row 1 (RS): yo, k2tog, *(yo, k2tog) 3 times; rep from * to last 2 sts, yo, k2tog. (6 sts per repeat + 4)"
}

test "a box that's worked as all knits or all purls needs no star" {
  expect first_row("ppk(kk)kpp") == "Row 1 (RS): p2, k to last 2 sts, p2. (2 sts per repeat + 6)"
  expect first_row("kp(p)", :flat_from_wrong_side)
    == "Row 1 (WS): k to last st, p1. (1 st per repeat + 2)"
  expect first_row("o(pxp)po") == "Row 1 (RS): yo, p to end, yo. (2 sts per repeat + 3)"
  expect first_row("t(t)") == "Row 1 (RS): ktbl, *ktbl; rep from * to end. (1 st per repeat + 1)"
}

test "the cast-on is a multiple of what the first box uses, plus what the rest uses" {
  expect cast_on(chart_of(["(o/)ao"])) == "Cast on a multiple of 2 stitches plus 3, and work flat."
  expect cast_on(chart_of(["(o/)o"])) == "Cast on a multiple of 2 stitches, and work flat."
  expect cast_on(chart_of(["(w)"], :round))
    == "Cast on a multiple of 1 stitch, and join to work in the round."
  expect cast_on(chart_of(["kk", "(kk)"])) == "Cast on 2 stitches, and work flat."
}
