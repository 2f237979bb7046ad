// The editor's state, and what the knitter can do to it. Nothing here knows about keys or the
// screen.
import ./charts { Chart }
import ./counts { Count, Times, has_digit_added, most_at_once }
import ./drafts { Draft, Mode }
import ./history { History }
import ./rows { Span }
import ./stitches { Stitch }

pub data App {
  history: History,
  mode: Mode = :overwrite,
  // The number that's been typed for the next command.
  count: Count = :absent,
  // The column of the cursor's row where ( was typed, until ) or b uses the cells after it.
  mark: Size? = none,
  shows_instructions: Bool = true,
  // What came of the last command. It's shown until the next one.
  notice: Text = "",
}

pub type Command =
  | place(Stitch)
  | digit(Int)
  | set_mark
  | copy_marked
  | box
  | box_every_row
  | cancel
  | move(rows: Int, columns: Int)
  | row_start
  | row_end
  | next_flag
  | erase_next
  | erase_previous
  | erase_rest
  | add_row
  | copy_row
  | remove_row
  | switch_mode
  | switch_knitting
  | switch_instructions
  | undo
  | redo

pub fn App.new(take chart: Chart) -> App { App { history: History.new(chart) } }

// Returns what the status line has to say in place of describing the cursor. It may be empty.
pub fn App.message(self) -> Text {
  if @count.shows_refusal() { counts.refusal } else { @notice }
}

pub fn App.perform(edit self, command: Command) {
  spec before = old @history

  // Whichever command changes the chart, one undo takes all of that back, and one redo repeats it.
  claim if command is :undo and before.past().size > 0 {
    @history.past() + [@history.now.chart] == before.past()
      and @history.future() == [before.now.chart] + before.future()
  } else if command is :redo and before.future().size > 0 {
    @history.past() == before.past() + [before.now.chart]
      and [@history.now.chart] + @history.future() == before.future()
  } else if @history.now.chart != before.now.chart {
    @history.past() == before.past() + [before.now.chart] and not command is :undo | :redo
  } else {
    @history.past() == before.past() and @history.future() == before.future()
  }

  // Looking around never changes a stitch.
  claim if command is :move(_, _)
      | :row_start
      | :row_end
      | :next_flag
      | :digit(_)
      | :set_mark
      | :cancel
      | :switch_mode
      | :switch_instructions {
    @history.now.chart == before.now.chart
  }

  // A count is the number that its digits spell, and lasts for just one other command.
  claim match command {
    :digit(digit) => if 0 <= digit <= 9 { has_digit_added(@count, old @count, digit) }
    else => @count is :absent or (old @count is :too_large and @count is :refused)
  }

  // A stitch is placed exactly that many times.
  claim if command is :place(stitch) and old @count is :exactly(number) {
    @history.now.column == before.now.column + number
      and every at in before.now.column..@history.now.column {
        @history.now.stitches()[at] == stitch
      }
  }

  // A count that's too large places, moves, erases and copies nothing, and the status line says
  // why.
  claim if old @count is :too_large
      and command is :place(_) | :move(_, _) | :erase_next | :erase_previous | :copy_marked {
    @history.now == before.now and @mark == old @mark and @message() == counts.refusal
  }

  @notice.clear()
  times = @count.spend_on(command) else return
  now = @history.now
  match command {
    :place(stitch) => @history.go_to(now.with_stitches(List.filled(times, stitch), @mode))
    :digit(_) => {}  // The count has taken it.
    :set_mark => @mark = now.column
    :copy_marked => @copy_marked(times)
    :box => @box()
    :box_every_row => @box_every_row()
    :cancel => @mark = none
    :move(rows, columns) =>
      @history.go_to(now.moved_to(now.row + rows * times, now.column + columns * times))
    :row_start => @history.go_to(now.moved_to(now.row, 0))
    :row_end => @history.go_to(now.moved_to(now.row, now.stitches().size))
    :next_flag => @history.go_to(now.at_next_flag() else return @notice.add("Every row adds up."))
    :erase_next => @history.go_to(now.without_next(times))
    :erase_previous => @history.go_to(now.without_previous(times))
    :erase_rest => @history.go_to(now.without_next(now.stitches().size))
    :add_row => @history.go_to(now.with_plain_row())
    :copy_row => @history.go_to(now.with_row_copied())
    :remove_row => @history.go_to(now.without_row())
    :switch_mode => @mode = if @mode == :insert { :overwrite } else { :insert }
    :switch_knitting => @history.go_to(now.with_next_knitting())
    :switch_instructions => @shows_instructions = not @shows_instructions
    :undo => if not @history.undo() { @notice.add("There's nothing to undo.") }
    :redo => if not @history.redo() { @notice.add("There's nothing to redo.") }
  }

  if @history.now.row != now.row or command is :remove_row | :undo | :redo { @mark = none }
  is_overwrite = command is :place(_) and @mode == :overwrite
  if not is_overwrite { @shift_mark(now) }
}

// If cells were inserted or erased before the mark, it moves with its stitches.
fn App.shift_mark(edit self, before: Draft) {
  start = @mark else return
  edited_at = min(before.column, @history.now.column)
  growth = @history.now.stitches().size - before.stitches().size
  if edited_at < start { @mark = max(start + growth, edited_at) }
}

// Returns the cells from the mark to the cursor.
pub fn App.marked(self) -> Span {
  cursor = @history.now.column
  Span { start: min(@mark else cursor, cursor), end: cursor }
}

// The marked stitches are already there once, so they're placed one time fewer.
fn App.copy_marked(edit self, times: Times) {
  now = @history.now
  body = now.stitches()[@marked().start..@marked().end]
  if body.is_empty() or times == 0 {
    @notice = "To repeat, type ( and some stitches, then how many times and )."
  } else if body.size * (times - 1) > most_at_once {
    @notice = "That would place more than {most_at_once} stitches at once."
  } else {
    @history.go_to(now.with_stitches(body.repeat(times - 1), @mode))
    @mark = none
  }
}

// Boxes the marked stitches. With no mark, it removes the row's box.
fn App.box(edit self) {
  now = @history.now
  marked = @marked()
  if marked.start < marked.end {
    @history.go_to(now.with_box(marked))
    @mark = none
  } else if @mark is none and now.box() is not none {
    @history.go_to(now.with_box(none))
  } else {
    @notice = "To box a repeat, type ( and some stitches, then b."
  }
}

fn App.box_every_row(edit self) {
  boxed = @history.now.with_box_in_every_row() catch short {
    @notice = "Row {short.row + 1} is too short for this box, so nothing has changed."
    return
  }

  @history.go_to(boxed)
}
