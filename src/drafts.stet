// A chart with a cursor, and the edits that can be made there.
import ./charts { Chart, Knitting, needs_flag, used_by_box }
import ./rows { Row, Span, fits }
import ./stitches { Stitch }

// `column` counts from the right edge. It can be just past the end of the row, where the next
// stitch will go.
pub data Draft { chart: Chart, row: Size = 0, column: Size = 0 }
  where row < chart.rows.size and column <= chart.rows[row].stitches.size

pub type Mode = overwrite | insert

pub fn Draft.stitches(self) -> [Stitch] { @chart.rows[@row].stitches }

pub fn Draft.stitch(self) -> Stitch? { @stitches().get(@column) }

pub fn Draft.box(self) -> Span? { @chart.rows[@row].box }

// Moves the cursor as near to this place as the chart allows.
pub fn Draft.moved_to(self, row: Int, column: Int) -> Draft {
  claim result.chart == @chart

  cursor_near(@chart, row, column)
}

fn cursor_near(take chart: Chart, row: Int, column: Int) -> Draft {
  nearest_row = row.clamp(0, chart.rows.size - 1)
  nearest_column = column.clamp(0, chart.rows[nearest_row].stitches.size)
  Draft { chart, row: nearest_row, column: nearest_column }
}

// Whether the cursor's row now has these cells, and the rest of the chart is as it was.
spec fn only_row_changed(before: Draft, after: Draft, cells: [Stitch]) -> Bool {
  after.row == before.row
    and after.stitches() == cells
    and after.chart.knitting == before.chart.knitting
    and after.chart.rows == before.chart.rows.with_item_at(before.row, after.chart.rows[after.row])
}

// Whether the cursor is on a new row above its old one, and the rest of the chart is as it was.
spec fn only_row_added(before: Draft, after: Draft) -> Bool {
  after.row == before.row + 1
    and after.chart.knitting == before.chart.knitting
    and after.chart.rows.without(after.row) == before.chart.rows
}

spec fn in_box(draft: Draft, column: Int) -> Bool {
  draft.box() is some(box) and box.start <= column < box.end
}

// Whether each cell that's left after those from `start` to `end` are erased is boxed as it was.
spec fn box_survives(before: Draft, after: Draft, start: Int, end: Int) -> Bool {
  every column in 0..after.stitches().size {
    in_box(after, column)
      == in_box(before, if column < start { column } else { column + end - start })
  }
}

// Puts the stitches at the cursor, and moves it past them.
pub fn Draft.with_stitches(self, stitches: [Stitch], mode: Mode) -> Draft {
  spec rest = if mode == :insert { @column } else { min(@column + stitches.size, @stitches().size) }
  claim only_row_changed(self, result, @stitches()[..@column] + stitches + @stitches()[rest..])
  claim if mode == :overwrite { result.box() == @box() }

  // An inserted stitch is in the box just if both its neighbors are, and no other goes in or out.
  claim if mode == :insert {
    every column in 0..result.stitches().size {
      in_box(result, column)
        == if column < @column {
          in_box(self, column)
        } else if column < @column + stitches.size {
          in_box(self, @column - 1) and in_box(self, @column)
        } else {
          in_box(self, column - stitches.size)
        }
    }
  }

  @splice(@column, if mode == :insert { 0 } else { stitches.size }, stitches)
}

pub fn Draft.without_next(self, count: Size) -> Draft {
  spec rest = min(@column + count, @stitches().size)
  claim only_row_changed(self, result, @stitches()[..@column] + @stitches()[rest..])
  claim box_survives(self, result, @column, rest)

  @splice(@column, count, [])
}

pub fn Draft.without_previous(self, count: Size) -> Draft {
  claim only_row_changed(
    self,
    result,
    @stitches()[..max(@column - count, 0)] + @stitches()[@column..],
  )
  claim box_survives(self, result, max(@column - count, 0), @column)

  start = max(@column - count, 0)
  @splice(start, @column - start, [])
}

// Replaces up to `count` cells of the cursor's row.
fn Draft.splice(self, start: Size, count: Size, stitches: [Stitch]) -> Draft {
  end = min(start + count, @stitches().size)
  var chart = @chart
  chart.rows[@row] = Frozen.of(chart.rows[@row].spliced(start, end, stitches))
  Draft { chart, row: @row, column: start + stitches.size }
}

// Adds a row above the cursor that knits every loop of the cursor's row.
pub fn Draft.with_plain_row(self) -> Draft {
  claim only_row_added(self, result)
  claim (result.box() is none) == (used_by_box(@chart, @row) == 0)

  // A plain row never begins with a flag.
  claim not needs_flag(result.chart, result.row)

  @with_row(Frozen.of(@chart.rows[@row].plain_above()), 0)
}

pub fn Draft.with_row_copied(self) -> Draft {
  claim only_row_added(self, result) and result.stitches() == @stitches()
  claim result.box() == @box()

  @with_row(@chart.rows[@row], @column)
}

fn Draft.with_row(self, take added: Frozen<Row>, column: Size) -> Draft {
  var chart = @chart
  chart.rows.insert(@row + 1, added)
  Draft { chart, row: @row + 1, column }
}

// The only row of a chart is emptied instead.
pub fn Draft.without_row(self) -> Draft {
  claim if @chart.rows.size == 1 {
    only_row_changed(self, result, [])
  } else {
    result.chart.rows == @chart.rows.without(@row) and result.chart.knitting == @chart.knitting
  }

  if @chart.rows.size == 1 { return @splice(0, @stitches().size, []) }
  var chart = @chart
  _ = chart.rows.remove(@row)
  cursor_near(chart, @row, @column)
}

pub fn Draft.with_box(self, box: Span?) -> Draft {
  require fits(box, @stitches().size)
  claim only_row_changed(self, result, @stitches()) and result.box() == box

  var chart = @chart
  chart.rows[@row] = Frozen.of(Row { stitches: @stitches(), box })
  Draft { ..self, chart }
}

// The lowest row that a box doesn't fit.
pub data TooShort { row: Size }

// Gives every row the cursor's row's box, or its lack of one.
pub fn Draft.with_box_in_every_row(self) -> Draft {
  claim fails == any row in @chart.rows { @box() is some(box) and row.stitches.size < box.end }
  claim if succeeds {
    result.chart.knitting == @chart.knitting
      and result.chart.rows.size == @chart.rows.size
      and every at, row in result.chart.rows {
        row.stitches == @chart.rows[at].stitches and row.box == @box()
      }
  }

  box = @box()
  if @chart.rows.find_where(row => not fits(box, row.stitches.size)) is some(row) {
    fail TooShort { row }
  }

  // A row that already has this box is still shared with the versions that undo keeps.
  rows = @chart.rows.map(row => {
    if row.box == box { row } else { Frozen.of(Row { stitches: row.stitches, box }) }
  })

  Draft { ..self, chart: Chart { ..@chart, rows } }
}

pub fn Draft.with_next_knitting(self) -> Draft {
  claim result.chart.rows == @chart.rows and result.chart.knitting != @chart.knitting

  knitting = Knitting.all[(Int(@chart.knitting) + 1) % Knitting.all.size]
  Draft { ..self, chart: Chart { ..@chart, knitting } }
}

// Moves to the next flagged row above the cursor, or else to the lowest one.
pub fn Draft.at_next_flag(self) -> Draft? {
  flagged = @chart.flagged_rows()
  @moved_to(flagged.first_where(row => row > @row) else try flagged.first(), @column)
}
