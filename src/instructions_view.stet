// Draws the written instructions for the rows around the cursor.
import extra/tui { Frame, Run, Style }
import ./chart_view { cursor_style, flag_style, window }
import ./charts { needs_flag }
import ./drafts { Draft }
import ./instructions { spelled }

// A row's later lines are indented, so that its heading stands out.
const indent = 2

data TextLine { x: Int, runs: List<Run> }

// Only the rows that fit are written, so a tall chart costs no more than a short one.
pub fn draw(edit frame: Frame, draft: Draft) {
  var lines = row_lines(draft, draft.row, frame.columns)
  var focus = lines.find_where(line => line.runs.any(run => run.style == cursor_style)) else 0
  for row in draft.row + 1..draft.chart.rows.size {
    if lines.size - focus >= frame.rows { break }
    lines.append(row_lines(draft, row, frame.columns))
  }

  var first_row = draft.row
  while first_row > 0 and focus < frame.rows {
    first_row -= 1
    earlier = row_lines(draft, first_row, frame.columns)
    focus += earlier.size
    lines = earlier + lines
  }

  if first_row == 0 {
    cast_on = wrapped([Run { text: instructions.cast_on(draft.chart) }], frame.columns)
    focus += cast_on.size
    lines = cast_on + lines
  }

  shown = window(focus, lines.size, frame.rows)
  for y, line in lines[shown.start..shown.end] { frame.put_row(line.x, y, line.runs) }
}

spec fn text_in(runs: [Run]) -> [u8] { runs.flat_map(run => run.text.bytes) }

fn row_lines(draft: Draft, row: Size, columns: Size) -> List<TextLine> {
  require row < draft.chart.rows.size

  // What's wrapped is the row written out in full, word for word, in red just where it warns.
  claim any wrapped(runs, _) returned lines {
    lines == result
      and text_in(runs) == spelled(instructions.line(draft.chart, row).parts())
      and runs.any(run => run.style == flag_style) == needs_flag(draft.chart, row)
  }

  is_current = row == draft.row
  cursor = if is_current { action_at_cursor(draft) } else { none }
  parts = instructions.line(draft.chart, row).parts()
  var runs = List<Run>()
  for index, (part, text) in parts {
    invariant text_in(runs) == spelled(parts[..index])
    invariant runs.any(run => run.style == flag_style)
      == parts[..index].any(done => done.0 == :warning)

    style = match part {
      :heading => Style { bold: true, color: if is_current { :cyan } else { :usual } }
      :phrase(actions) if cursor is some(at) and actions.has(at) => cursor_style
      :phrase(_) | :plain => Style {}
      :warning => flag_style
    }

    runs.push(Run { text, style })
  }

  wrapped(runs, columns)
}

// Returns how many actions of its row come before the cursor's, in the order of work.
fn action_at_cursor(draft: Draft) -> Int? {
  if try draft.stitch() == :no_stitch { return none }
  cells = draft.stitches()
  earlier = if draft.chart.side(draft.row) == :right {
    cells[..draft.column]
  } else {
    cells[draft.column + 1..]
  }

  earlier.count(stitch => stitch != :no_stitch)
}

fn wrapped(runs: [Run], columns: Size) -> List<TextLine> {
  var lines = List<TextLine>()
  for index, line in tui.wrap(runs, max(columns - indent, 1)) {
    lines.push(TextLine { x: if index == 0 { 0 } else { indent }, runs: line })
  }

  lines
}
