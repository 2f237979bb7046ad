// Draws the chart as a knitter reads it, from the bottom right corner, with its counts in the
// margin.
import extra/tui { Frame, Style }
import ./charts { Chart, is_wrong_side, left_by, needs_flag, used_by }
import ./drafts { Draft }
import ./lineage
import ./rows { Span }
import ./stitches { Stitch, loops_left, loops_used }

// A terminal's cells are about twice as tall as they're wide.
const cell_width = 2

// Highlights use `reverse`, so that they still show with no colors.
pub const cursor_style = Style { color: :cyan, reverse: true, bold: true }
const lineage_style = Style { color: :yellow, reverse: true }
const marked_style = Style { color: :cyan, underline: true }
const edge_style = Style { bold: true }
pub const flag_style = Style { color: :red, bold: true }
pub const muted = Style { dim: true }

// No stitch uses or leaves more loops than this.
const most_loops = 3
claim every stitch: Stitch { stitch.uses <= most_loops and stitch.leaves <= most_loops }

// The widths of the margin's columns.
data Margin { row: Int, used: Int, left: Int }

// The part of the chart that fits on the screen. The margin begins at `right_edge`, and the
// headings are on the line `bottom`.
data Viewport { rows: Span, columns: Span, margin: Margin, right_edge: Int, bottom: Int }

fn widest_row(chart: Chart) -> Size {
  chart.rows.map(row => row.stitches.size).max() else panic("a chart has a row")
}

// There has to be room for the margin, one stitch and the mark on a row that's cut off.
pub fn least_width(chart: Chart) -> Int {
  Margin(chart.rows.size, widest_row(chart)).heading().size + cell_width + 1
}

fn viewport(draft: Draft, width: Size, height: Size) -> Viewport {
  proved require width >= least_width(draft.chart)
  claim 0 <= result.rows.start <= draft.row < result.rows.end <= draft.chart.rows.size
  claim 0 <= result.columns.start <= draft.column < result.columns.end

  // As many rows are shown as there's room for, and none falls off the top or the left.
  claim result.bottom == height - 1
  claim if height > 1 {
    result.rows.end - result.rows.start == min(height - 1, draft.chart.rows.size)
  }

  claim if height > 1 { result.y(result.rows.end - 1) >= 0 }
  claim result.x(result.columns.end - 1) > 0

  widest = widest_row(draft.chart)
  margin = Margin(draft.chart.rows.size, widest)
  right_edge = width - margin.heading().size

  // One line is for the headings, and one column for the mark on a row that's cut off.
  Viewport {
    rows: window(draft.row, draft.chart.rows.size, height - 1),
    columns: window(draft.column, widest + 1, (right_edge - 1) / cell_width),
    margin,
    right_edge,
    bottom: height - 1,
  }
}

// However far it has scrolled, the view begins in the corner by the margin and the headings.
fn Viewport.x(self, column: Int) -> Int {
  claim result + cell_width * (column - @columns.start) == @right_edge - cell_width

  @right_edge - (column - @columns.start + 1) * cell_width
}

fn Viewport.y(self, row: Int) -> Int {
  claim result + (row - @rows.start) == @bottom - 1

  @bottom - 1 - (row - @rows.start)
}

// Whether a stitch is one of those that the cursor's stitch grew from.
spec fn is_origin(draft: Draft, row: Int, column: Int) -> Bool {
  draft.column < draft.chart.rows[draft.row].stitches.size
    and 0 <= row < draft.row
    and 0 <= column < draft.chart.rows[row].stitches.size
    and draft.chart.rows[row].stitches[column] != :no_stitch
    and lineage.trace_back(draft.chart, draft.row, draft.column)[row].has(column)
}

// Whether each of a row's stitches that's in view has been drawn in its place, and lit up just if
// the cursor's stitch grew from it.
spec fn shows_stitches(view: Viewport, draft: Draft, row: Int) -> Bool {
  0 <= row < draft.chart.rows.size and every column, stitch in draft.chart.rows[row].stitches {
    if view.columns.has(column) {
      any Frame.put(_, x, y, text, style) returned _ {
        (x, y) == (view.x(column), view.y(row))
          and text == stitch.symbol + " "
          and (style == lineage_style) == is_origin(draft, row, column)
      }
    }
  }
}

// Whether each edge of a row's box that's beside a column in view has been drawn.
spec fn shows_box(view: Viewport, chart: Chart, row: Int) -> Bool {
  0 <= row < chart.rows.size
    and if chart.rows[row].box is some(box) {
      (if view.columns.has(box.start) { was_put(view.x(box.start) + 1, view.y(row), "]") })
        and if view.columns.has(box.end - 1) { was_put(view.x(box.end - 1) - 1, view.y(row), "[") }
    }
}

spec fn was_put(x: Int, y: Int, text: Str) -> Bool {
  any Frame.put(_, at_x, at_y, drawn, _) returned _ { (at_x, at_y) == (x, y) and drawn == text }
}

// `marked` is the cells of the cursor's row that are about to be copied or boxed.
pub fn draw(edit frame: Frame, draft: Draft, marked: Span) {
  proved require frame.columns >= least_width(draft.chart)
  spec view = viewport(draft, old frame.columns, old frame.rows)

  // Each row in view has its margin, in red just if the row needs a flag.
  claim every row in view.rows.start..view.rows.end {
    any Frame.put(_, x, y, text, style) returned _ {
      x == view.right_edge
        and y == view.y(row)
        and text == view.margin.for_row(draft.chart, row)
        and (style == flag_style) == needs_flag(draft.chart, row)
    }
  }

  claim every row in view.rows.start..view.rows.end { shows_stitches(view, draft, row) }
  claim every row in view.rows.start..view.rows.end { shows_box(view, draft.chart, row) }

  // Nothing loses its beginning at the left edge, where a number would read as another.
  claim before Frame.put(_, x, _, _, _) { x >= 0 }

  // Nothing else is lit up, or drawn as a flag.
  claim before Frame.put(_, x, y, _, style) {
    if style == lineage_style {
      any row in view.rows.start..view.rows.end {
        y == view.y(row) and any column in view.columns.start..view.columns.end {
          x == view.x(column) and is_origin(draft, row, column)
        }
      }
    }
  }

  claim before Frame.put(_, _, y, _, style) {
    if style == flag_style {
      any row in view.rows.start..view.rows.end {
        y == view.y(row) and needs_flag(draft.chart, row)
      }
    }
  }

  shown = viewport(draft, frame.columns, frame.rows)
  origins = if draft.stitch() is none {
    List<Span>()
  } else {
    lineage.trace_back(draft.chart, draft.row, draft.column)
  }

  draw_headings(edit frame, shown)
  for row in shown.rows.start..shown.rows.end {
    invariant every done in shown.rows.start..row { shows_stitches(shown, draft, done) }

    draw_cells(edit frame, shown, draft, row, origins.get(row), marked)
    draw_box(edit frame, shown, draft.chart, row)
    if draft.chart.rows[row].stitches.size > shown.columns.end {
      frame.put(0, shown.y(row), "‹", muted)
    }

    frame.put(
      shown.right_edge,
      shown.y(row),
      shown.margin.for_row(draft.chart, row),
      margin_style(draft, row),
    )
  }
}

fn draw_headings(edit frame: Frame, shown: Viewport) {
  frame.put(shown.right_edge, shown.bottom, shown.margin.heading(), muted)
  for column in shown.columns.start..shown.columns.end {
    number = "{column + 1}"
    x = shown.x(column) + 1 - number.size
    if x >= 0 and (column == 0 or (column + 1) % 5 == 0) {
      frame.put(x, shown.bottom, number, muted)
    }
  }
}

fn draw_cells(
  edit frame: Frame,
  shown: Viewport,
  draft: Draft,
  row: Size,
  lit: Span?,
  marked: Span,
) {
  require row < draft.chart.rows.size and shown.columns.start >= 0
  proved require every column, stitch in draft.chart.rows[row].stitches {
    is_origin(draft, row, column)
      == (stitch != :no_stitch
        and lit is some(span)
        and span.has(column)
        and (row, column) != (draft.row, draft.column))
  }

  claim shows_stitches(shown, draft, row)

  cells = draft.chart.rows[row].stitches
  y = shown.y(row)
  for column in shown.columns.start..shown.columns.end {
    x = shown.x(column)
    cell = cells.get(column)
    if row == draft.row and column == draft.column {
      frame.put(x, y, "{cell?.symbol else " "} ", cursor_style)
      frame.cursor = (x, y)
    } else if cell is some(stitch) and row == draft.row and marked.has(column) {
      frame.put(x, y, "{stitch.symbol} ", marked_style)
    } else if cell is some(stitch) {
      is_lit = stitch != :no_stitch and lit is some(span) and span.has(column)
      frame.put(x, y, "{stitch.symbol} ", if is_lit { lineage_style } else { stitch_style(stitch) })
    }
  }
}

// The edges go in the gaps between symbols, so that no stitch moves.
fn draw_box(edit frame: Frame, shown: Viewport, chart: Chart, row: Size) {
  require row < chart.rows.size
  claim shows_box(shown, chart, row)

  box = chart.rows[row].box else return
  y = shown.y(row)
  if shown.columns.has(box.start) { frame.put(shown.x(box.start) + 1, y, "]", edge_style) }
  if shown.columns.has(box.end - 1) { frame.put(shown.x(box.end - 1) - 1, y, "[", edge_style) }
}

// Returns which of `total` rows or columns to show. The cursor stays in the middle if they don't
// all fit.
pub fn window(cursor: Int, total: Int, room: Int) -> Span {
  claim if 0 <= cursor < total { 0 <= result.start <= cursor < result.end <= total }
  claim result.end - result.start == min(max(room, 1), total)

  size = min(max(room, 1), total)
  start = (cursor - size / 2).clamp(0, total - size)
  Span { start, end: start + size }
}

// The holes and the lines of the lace stand out from the plain stitches.
pub fn stitch_style(stitch: Stitch) -> Style {
  if stitch is :knit | :no_stitch {
    muted
  } else if stitch.leaves > stitch.uses {
    Style { color: :green, bold: true }
  } else if stitch.leaves < stitch.uses {
    Style { color: :magenta, bold: true }
  } else {
    Style {}
  }
}

fn Margin.new(rows: Size, widest: Size) -> Margin {
  digits = "{widest * most_loops}".size
  Margin { row: max("{rows}".size + 1, 4), used: max(digits, 4), left: max(digits, 6) }
}

fn Margin.for_row(self, chart: Chart, row: Size) -> Text {
  require row < chart.rows.size
  spec mark = if needs_flag(chart, row) { "!" } else { " " }
  spec number = signed_decimal(row + 1) + if is_wrong_side(chart, row) { "→" } else { "←" }
  claim result
    == mark
      + number.pad_start(@row, ' ')
      + " "
      + signed_decimal(used_by(chart, row)).pad_start(@used, ' ')
      + " "
      + signed_decimal(left_by(chart, row)).pad_start(@left, ' ')
      + " "

  cells = chart.rows[row].stitches
  direction = if chart.side(row) == :right { "←" } else { "→" }
  flag = if chart.mismatch(row) is none { " " } else { "!" }
  @line(flag, "{row + 1}{direction}", "{loops_used(cells)}", "{loops_left(cells)}")
}

fn Margin.heading(self) -> Text { @line(" ", "row ", "uses", "leaves") }

fn Margin.line(self, flag: Str, row: Str, used: Str, left: Str) -> Text {
  "{flag}{row.pad_start(@row)} {used.pad_start(@used)} {left.pad_start(@left)} "
}

fn margin_style(draft: Draft, row: Size) -> Style {
  if draft.chart.mismatch(row) is not none { return flag_style }
  Style { bold: row == draft.row, dim: row != draft.row }
}
