import ./samples { typed }

fn worked(keys: Str, side: Side) -> Text {
  work(typed(keys), side).map(action => action.abbreviation()).join(", ")
}

test "the right side is worked from right to left, as charted" {
  expect worked("kpo/\\a><", :right) == "k, p, yo, k2tog, ssk, cdd, k3tog, sssk"
  expect worked("][tvmwx", :right) == "p2tog, ssp, ktbl, sl wyib, m1, kyok"
}

test "the wrong side is worked from left to right, with knits and purls exchanged" {
  expect worked("kpo/\\a><", :wrong) == "sssp, p3tog, cddp, ssp, p2tog, yo, k, p"
  expect worked("][tvmwx", :wrong) == "pyop, m1p, sl wyif, ptbl, ssk, k2tog"
}

test "an action on one side makes only one kind of stitch" {
  side = each(Side.all)
  actions = work(Stitch.all, side)
  expect actions.all(action => actions.count(other => other == action) == 1)
}

// The glossary is all that tells a knitter how to make a stitch.
test "the meaning of each action agrees with its name and its loops" {
  action = each(Action.all)
  meaning = action.meaning
  is_purled = action.name.starts_with("p") or action.name.ends_with("p")
  is_unworked = action is :yo | :sl_wyib | :sl_wyif
  words = meaning.split_in(ascii_set(" ,")).list()
  expect words.has("purl") == is_purled and words.has("knit") == not (is_purled or is_unworked)
  if action.name.ends_with("tog") { expect meaning.ends_with(" {action.takes} together") }
  if action.name.starts_with("ss") { expect meaning.starts_with("slip {action.takes} knitwise") }
  if action.name.starts_with("sl") { expect meaning.ends_with("in back") == (action == :sl_wyib) }
  expect Action.all.count(other => other.meaning == meaning) == 1
}
