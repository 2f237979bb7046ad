// A chart, and whether its counts add up.
import ./actions { Action, Side, work, worked }
import ./rows { Row }
import ./sections { Sections }
import ./stitches { Stitch, loops_left, loops_used, total_leaves, total_uses }

pub table Knitting     | title: Str {
  flat                 | "flat, RS first"
  flat_from_wrong_side | "flat, WS first"
  round                | "in the round"
}

// `rows[0]` is row 1, at the bottom. Versions of a chart share the rows that they have in common.
pub data Chart { knitting: Knitting, rows: List<Frozen<Row>> }
  where rows.size > 0, "a chart needs at least one row"

pub type Scope = row | box

// A row or its box that doesn't use exactly the loops that the one below leaves.
pub data Mismatch { of: Scope = :row, needed: Int, provided: Int }

pub fn Chart.new() -> Chart {
  Chart { knitting: :flat, rows: [Frozen.of(Row { stitches: [] })] }
}

// Flat work has been turned once for each row below this one.
pub spec fn is_wrong_side(chart: Chart, row: Int) -> Bool {
  turns = if chart.knitting == :flat_from_wrong_side { row + 1 } else { row }
  chart.knitting != :round and turns % 2 == 1
}

spec fn facing_side(chart: Chart, row: Int) -> Side {
  if is_wrong_side(chart, row) { :wrong } else { :right }
}

// What a row takes off the needle, and what it puts on.
pub spec fn used_by(chart: Chart, row: Int) -> Int {
  require 0 <= row < chart.rows.size

  total_uses(chart.rows[row].stitches)
}

pub spec fn left_by(chart: Chart, row: Int) -> Int {
  require 0 <= row < chart.rows.size

  total_leaves(chart.rows[row].stitches)
}

// The same for a row's box. No box counts as 0, and so does one that uses no loops.
pub spec fn used_by_box(chart: Chart, row: Int) -> Int {
  require 0 <= row < chart.rows.size

  box = chart.rows[row].box else return 0
  total_uses(chart.rows[row].stitches[box.start..box.end])
}

pub spec fn left_by_box(chart: Chart, row: Int) -> Int {
  require 0 <= row < chart.rows.size

  box = chart.rows[row].box else return 0
  if used_by_box(chart, row) == 0 { return 0 }
  total_leaves(chart.rows[row].stitches[box.start..box.end])
}

// Whether the knitter would run out of loops in this row, or have some left over, at some width.
pub spec fn needs_flag(chart: Chart, row: Int) -> Bool {
  require 0 <= row < chart.rows.size

  row > 0
    and (used_by(chart, row) != left_by(chart, row - 1)
      or used_by_box(chart, row) != left_by_box(chart, row - 1))
}

// Returns the side that faces the knitter in this row.
pub fn Chart.side(self, row: Size) -> Side {
  claim (result == :wrong) == is_wrong_side(self, row)
  claim if row == 0 { (result == :wrong) == (@knitting == :flat_from_wrong_side) }

  is_wrong = match @knitting {
    :flat => row % 2 == 1
    :flat_from_wrong_side => row % 2 == 0
    :round => false
  }

  if is_wrong { :wrong } else { :right }
}

// Flat work is turned after every row, and work in the round never is.
pub proof fn turns_only_when_flat(chart: Chart, row: Size) {
  require row > 0
  claim (chart.side(row) != chart.side(row - 1)) == (chart.knitting != :round)
}

// Returns what the hands do in this row, in order.
pub fn Chart.actions(self, row: Size) -> List<Action> {
  require row < @rows.size
  claim result == worked(@rows[row].stitches, facing_side(self, row))

  work(@rows[row].stitches, @side(row))
}

// Whether these are what the hands do on each side of a row's box, and in it. The wrong side begins
// with what's left of the box.
pub spec fn is_split(chart: Chart, row: Int, parts: Sections) -> Bool {
  require 0 <= row < chart.rows.size

  cells = chart.rows[row].stitches
  side = facing_side(chart, row)
  if chart.rows[row].box is some(box) and used_by_box(chart, row) > 0 {
    parts.before == worked(if side == :right { cells[..box.start] } else { cells[box.end..] }, side)
      and parts.inside == worked(cells[box.start..box.end], side)
      and parts.after
        == worked(if side == :right { cells[box.end..] } else { cells[..box.start] }, side)
  } else {
    parts.before == worked(cells, side) and parts.inside.is_empty() and parts.after.is_empty()
  }
}

// Returns what the hands do in this row, split at its box.
pub fn Chart.sections(self, row: Size) -> Sections {
  require row < @rows.size
  claim is_split(self, row, result) and sections.is_well_formed(result)

  box = @rows[row].effective_box() else return Sections { before: @actions(row) }
  cells = @rows[row].stitches
  side = @side(row)
  right = work(cells[..box.start], side)
  inside = work(cells[box.start..box.end], side)
  left = work(cells[box.end..], side)
  match side {
    :right => Sections { before: right, inside, after: left }
    :wrong => Sections { before: left, inside, after: right }
  }
}

// The cast-on is whatever the first row needs.
pub fn Chart.cast_on(self) -> Int { loops_used(@rows[0].stitches) }

pub fn Chart.mismatch(self, row: Size) -> Mismatch? {
  require row < @rows.size
  claim (result is not none) == needs_flag(self, row)
  claim if result is some(flag) {
    if used_by(self, row) != left_by(self, row - 1) {
      flag.of == :row
        and flag.needed == used_by(self, row)
        and flag.provided == left_by(self, row - 1)
    } else {
      flag.of == :box
        and flag.needed == used_by_box(self, row)
        and flag.provided == left_by_box(self, row - 1)
    }
  }

  if row == 0 { return none }
  compare(:row, @rows[row].stitches, @rows[row - 1].stitches)
    else compare(:box, @rows[row].effective_box_stitches(), @rows[row - 1].effective_box_stitches())
}

fn compare(of: Scope, above: [Stitch], below: [Stitch]) -> Mismatch? {
  needed = loops_used(above)
  provided = loops_left(below)
  if needed == provided { none } else { Mismatch { of, needed, provided } }
}

// Returns the rows that have a mismatch, from the bottom up.
pub fn Chart.flagged_rows(self) -> List<Size> {
  claim every row in result { row < @rows.size }
  claim every row in 0..@rows.size { result.has(row) == (@mismatch(row) is not none) }
  claim result.size == range_list(0, @rows.size).count(row => needs_flag(self, row))

  var flagged = List<Size>()
  for row in 0..@rows.size {
    if @mismatch(row) is not none { flagged.push(row) }
  }

  flagged
}

// `row` is what to call the row, as in "Row 2".
pub fn Mismatch.explanation(self, row: Str) -> Text {
  needs = "needs {@needed.with_noun("loop", "loops")}"
  match @of {
    :row => "{row} {needs}, but the row below leaves {@provided.with_commas()}."
    :box => "{row}'s repeat {needs}, but the repeat below leaves {@provided.with_commas()}."
  }
}
