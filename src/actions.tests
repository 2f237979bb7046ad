import ./samples { typed }

fn worked(keys: Str, side: Side) -> Text {
  work(typed(keys), side).map(action => action.abbreviation()).join(", ")
}

test "the right side is worked from right to left, as charted" {
  expect worked("kpo/\\a><", :right) == "k, p, yo, k2tog, ssk, cdd, k3tog, sssk"
  expect worked("][tvmwx", :right) == "p2tog, ssp, ktbl, sl wyib, m1, kyok"
}

test "the wrong side is worked from left to right, with knits and purls exchanged" {
  expect worked("kpo/\\a><", :wrong) == "sssp, p3tog, cddp, ssp, p2tog, yo, k, p"
  expect worked("][tvmwx", :wrong) == "pyop, m1p, sl wyif, ptbl, ssk, k2tog"
}

test "an action on one side makes only one kind of stitch" {
  side = each(Side.all)
  actions = work(Stitch.all, side)
  expect actions.all(action => actions.count(other => other == action) == 1)
}
