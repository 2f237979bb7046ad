// Draws the chart as a knitter reads it, from the bottom right corner, with its counts in the
// margin.
import extra/tui { Frame, Style }
import ./drafts { Draft }
import ./lineage { Span }
import ./stitches { Stitch, loops_left, loops_used }

// A terminal's cells are about twice as tall as they're wide.
const cell_width = 2

// Highlights use `reverse`, so that they still show with no colors.
pub const cursor_style = Style { color: :cyan, reverse: true, bold: true }
const lineage_style = Style { color: :yellow, reverse: true }
const marked_style = Style { color: :cyan, underline: true }
pub const flag_style = Style { color: :red, bold: true }
pub const muted = Style { dim: true }

// `marked` is the cells of the cursor's row that are about to be repeated.
pub fn draw(edit frame: Frame, draft: Draft, marked: Span) {
  chart = draft.chart
  heading = margin(draft, " ", "row ", "uses", "leaves")
  right_edge = frame.columns - heading.size
  widest = chart.rows.map(row => row.value.size).max() else panic("a chart has a row")

  // One line is for the headings, and one column for the mark on a row that's cut off.
  rows = window(draft.row, chart.rows.size, frame.rows - 1)
  columns = window(draft.column, widest + 1, (right_edge - 1) / cell_width)
  origins = if draft.stitch() is none {
    List<Span>()
  } else {
    lineage.trace_back(chart, draft.row, draft.column)
  }

  bottom = frame.rows - 1
  frame.put(right_edge, bottom, heading, muted)
  for column in columns.start..columns.end {
    x = right_edge - (column - columns.start + 1) * cell_width
    number = "{column + 1}"
    if column == 0 or (column + 1) % 5 == 0 {
      frame.put(x + 1 - number.size, bottom, number, muted)
    }

    for row in rows.start..rows.end {
      y = bottom - 1 - (row - rows.start)
      cell = chart.rows[row].value.get(column)
      if row == draft.row and column == draft.column {
        frame.put(x, y, "{cell?.symbol else " "} ", cursor_style)
        frame.cursor = (x, y)
      } else if cell is some(stitch) and row == draft.row and marked.has(column) {
        frame.put(x, y, "{stitch.symbol} ", marked_style)
      } else if cell is some(stitch) {
        is_lit = stitch != :no_stitch and origins.get(row) is some(span) and span.has(column)
        frame.put(
          x,
          y,
          "{stitch.symbol} ",
          if is_lit { lineage_style } else { stitch_style(stitch) },
        )
      }
    }
  }

  for row in rows.start..rows.end {
    y = bottom - 1 - (row - rows.start)
    if chart.rows[row].value.size > columns.end { frame.put(0, y, "‹", muted) }
    draw_margin(edit frame, right_edge, y, draft, row)
  }
}

// Returns which of `total` rows or columns to show. The cursor stays in the middle if they don't
// all fit.
pub fn window(cursor: Int, total: Int, room: Int) -> Span {
  size = min(max(room, 1), total)
  start = (cursor - size / 2).clamp(0, total - size)
  Span { start, end: start + size }
}

// The holes and the lines of the lace stand out from the plain stitches.
pub fn stitch_style(stitch: Stitch) -> Style {
  if stitch is :knit | :no_stitch {
    muted
  } else if stitch.leaves > stitch.uses {
    Style { color: :green, bold: true }
  } else if stitch.leaves < stitch.uses {
    Style { color: :magenta, bold: true }
  } else {
    Style {}
  }
}

fn draw_margin(edit frame: Frame, x: Int, y: Int, draft: Draft, row: Size) {
  cells = draft.chart.rows[row].value
  is_flagged = draft.chart.mismatch(row) is not none
  direction = if draft.chart.side(row) == :right { "←" } else { "→" }
  flag = if is_flagged { "!" } else { " " }
  text = margin(draft, flag, "{row + 1}{direction}", "{loops_used(cells)}", "{loops_left(cells)}")
  style = if is_flagged {
    flag_style
  } else {
    Style { bold: row == draft.row, dim: row != draft.row }
  }

  frame.put(x, y, text, style)
}

fn margin(draft: Draft, flag: Str, row: Str, used: Str, left: Str) -> Text {
  row_width = max("{draft.chart.rows.size}".size + 1, 4)
  "{flag}{row.pad_start(row_width)} {used.pad_start(4)} {left.pad_start(6)} "
}
