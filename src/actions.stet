// What the hands do to make a charted stitch, which depends on the side that faces the knitter.
import ./stitches { Stitch, total_leaves, total_uses }

pub type Side = right | wrong

// An action's name is its usual abbreviation. It `takes` loops off the left needle, and `makes`
// loops on the right one.
pub table Action | takes: Size | makes: Size | meaning: Str {
  k              | 1           | 1           | "knit"
  p              | 1           | 1           | "purl"
  yo             | 0           | 1           | "yarn over"
  k2tog          | 2           | 1           | "knit 2 together"
  p2tog          | 2           | 1           | "purl 2 together"
  ssk            | 2           | 1           | "slip 2 knitwise one at a time, return them, knit them together through the back"
  ssp            | 2           | 1           | "slip 2 knitwise one at a time, return them, purl them together through the back"
  cdd            | 3           | 1           | "slip 2 together knitwise, knit 1, pass the slipped stitches over"
  cddp           | 3           | 1           | "slip 2 knitwise one at a time, return them, slip them together through the back, purl 1, pass the slipped stitches over"
  k3tog          | 3           | 1           | "knit 3 together"
  p3tog          | 3           | 1           | "purl 3 together"
  sssk           | 3           | 1           | "slip 3 knitwise one at a time, return them, knit them together through the back"
  sssp           | 3           | 1           | "slip 3 knitwise one at a time, return them, purl them together through the back"
  ktbl           | 1           | 1           | "knit through the back loop"
  ptbl           | 1           | 1           | "purl through the back loop"
  sl_wyib        | 1           | 1           | "slip 1 purlwise with the yarn in back"
  sl_wyif        | 1           | 1           | "slip 1 purlwise with the yarn in front"
  m1             | 0           | 1           | "lift the strand between two stitches and knit it twisted"
  m1p            | 0           | 1           | "lift the strand between two stitches and purl it twisted"
  kyok           | 1           | 3           | "knit, yarn over and knit into the same stitch"
  pyop           | 1           | 3           | "purl, yarn over and purl into the same stitch"
}

pub fn Action.abbreviation(self) -> Text { @name.replace("_", " ") }

pub spec fn total_takes(actions: [Action]) -> Int { actions.sum(action => Int(action.takes)) }

spec fn total_makes(actions: [Action]) -> Int { actions.sum(action => Int(action.makes)) }

// A decrease keeps its lean when knitting and purling change places: a p2tog on the wrong side
// leans right on the right side, as a k2tog does.
pub table action_for(stitch: Stitch, side: Side) -> Action? {
  :knit                | :right => :k
  :knit                | :wrong => :p
  :purl                | :right => :p
  :purl                | :wrong => :k
  :yarn_over           | _      => :yo
  :right_decrease      | :right => :k2tog
  :right_decrease      | :wrong => :p2tog
  :left_decrease       | :right => :ssk
  :left_decrease       | :wrong => :ssp
  :centered_double     | :right => :cdd
  :centered_double     | :wrong => :cddp
  :right_double        | :right => :k3tog
  :right_double        | :wrong => :p3tog
  :left_double         | :right => :sssk
  :left_double         | :wrong => :sssp
  :right_purl_decrease | :right => :p2tog
  :right_purl_decrease | :wrong => :k2tog
  :left_purl_decrease  | :right => :ssp
  :left_purl_decrease  | :wrong => :ssk
  :twisted             | :right => :ktbl
  :twisted             | :wrong => :ptbl
  :slip                | :right => :sl_wyib
  :slip                | :wrong => :sl_wyif
  :make_one            | :right => :m1
  :make_one            | :wrong => :m1p
  :three_from_one      | :right => :kyok
  :three_from_one      | :wrong => :pyop
  :no_stitch           | _      => none
}

// On either side, the hands take and make the loops that the chart counts.
claim every stitch: Stitch, side: Side {
  match action_for(stitch, side) {
    some(action) => action.takes == stitch.uses and action.makes == stitch.leaves
    none => stitch == :no_stitch
  }
}

// The wrong side begins at the chart's left edge.
pub spec fn worked(cells: [Stitch], side: Side) -> [Action] {
  in_order = if side == :right { cells } else { cells.reversed() }
  in_order.filter_map(stitch => action_for(stitch, side))
}

// Returns what the hands do along a row, in order.
pub fn work(row: [Stitch], side: Side) -> List<Action> {
  claim result == worked(row, side)

  // A knitter who follows this takes and leaves just the loops that the margin shows.
  claim total_takes(result) == total_uses(row)
  claim total_makes(result) == total_leaves(row)

  proof same_loops(row, :right)
  proof same_loops(row.reversed(), :wrong)
  match side {
    :right => row.filter_map(stitch => action_for(stitch, :right))
    :wrong => row.reversed().filter_map(stitch => action_for(stitch, :wrong))
  }
}

pub proof fn same_loops(row: [Stitch], side: Side) {
  spec done = row.filter_map(stitch => action_for(stitch, side))
  claim total_takes(done) == total_uses(row)
  claim total_makes(done) == total_leaves(row)

  if row.size > 0 { same_loops(row[..row.size - 1], side) }
}
