import ./charts { Knitting }
import ./samples { chart_of }

fn found(rows: [Str], knitting: Knitting = :round) -> List<Size?> {
  targets(chart_of(rows, knitting))
}

test "a row that comes again refers to the lowest one" {
  expect found(["o/", "/o", "o/", "/o", "o/"]) == [none, none, 0, 1, 0]
}

test "cells with no stitch make no difference" {
  expect found(["xko/x", "ko/", "kxo/"]) == [none, 0, 0]
  expect found(["k(o/)", "xk(xo/)", "kx(o/x)"]) == [none, 0, 0]
}

test "a row of all knits, all purls or no stitches is written out" {
  row = each("kk", "pp", "kxk", "p(p)", "", "xx")
  expect found([row, row, row], each(Knitting.all)) == [none, none, none]
}

test "a row that's all of any other stitch refers back" { expect found(["tt", "tt"]) == [none, 0] }

test "a row refers to the other side only if the hands work both the same" {
  flat = each(Knitting.flat, Knitting.flat_from_wrong_side)
  expect found(["ko/k", "ko/k", "ko/k", "ko/k"], flat) == [none, none, 0, 1]
  expect found(["kkpp", "kkpp", "kkpp", "kkpp"], flat) == [none, 0, 0, 0]
  expect found(["k(kp)p", "k(kp)p"], flat) == [none, 0]
  expect found(["(kp)kp", "(kp)kp", "kkkk", "kp(kp)"], flat) == [none, none, none, 0]
}

test "the same words aren't enough, if the charted stitches differ" {
  expect found(["kpk", "pkp"], :flat) == [none, none]
}

test "a row whose box gives it other words is written out" {
  expect found(["k(o/)kk", "k(o/k)k", "ko/kk", "k(o/k)k", "ko/kk"]) == [none, none, none, 1, 2]
  expect found(["(o/)o/", "o/(o/)"]) == [none, none]
}

test "a box makes no difference where it doesn't change the words" {
  expect found(["p(kk)kp", "pk(kk)p", "p(k)kkp"]) == [none, 0, 0]
  expect found(["k(o)/", "ko/"]) == [none, 0]
}
