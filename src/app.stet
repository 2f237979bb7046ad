// The editor's state, and what the knitter can do to it. Nothing here knows about keys or the
// screen.
import ./charts { Chart }
import ./drafts { Draft, Mode }
import ./history { History }
import ./rows { Span }
import ./stitches { Stitch }

// This keeps a slip of the fingers from filling the memory. A row can be any length.
const most_at_once = 9999

const count_refusal: Text = "A count can't be more than {most_at_once}."

type Count = Int where 0 <= it <= most_at_once

// A count that's too large is remembered, so that the key which would use it can be refused.
pub type TypedCount = exactly(Count) | too_large

pub data App {
  history: History,
  mode: Mode = :overwrite,
  // The number that's been typed for the next command.
  count: TypedCount? = none,
  // The column of the cursor's row where an open repeat begins.
  repeat_start: Size? = none,
  shows_instructions: Bool = true,
  // What came of the last command. It's shown until the next one.
  notice: Text = "",
}

pub type Command =
  | place(Stitch)
  | digit(Int)
  | open_repeat
  | close_repeat
  | box
  | box_every_row
  | cancel
  | move(rows: Int, columns: Int)
  | row_start
  | row_end
  | next_flag
  | erase_next
  | erase_previous
  | erase_rest
  | add_row
  | copy_row
  | remove_row
  | switch_mode
  | switch_knitting
  | switch_instructions
  | undo
  | redo

fn Command.uses_count(self) -> Bool {
  self is :digit(_) | :place(_) | :close_repeat | :move(_, _) | :erase_next | :erase_previous
}

pub fn App.new(take chart: Chart) -> App { App { history: History.new(chart) } }

pub fn App.perform(edit self, command: Command) {
  spec before = old @history

  // Whichever command changes the chart, one undo takes all of that back, and one redo repeats it.
  claim if command is :undo and before.past().size > 0 {
    @history.past() + [@history.now.chart] == before.past()
      and @history.future() == [before.now.chart] + before.future()
  } else if command is :redo and before.future().size > 0 {
    @history.past() == before.past() + [before.now.chart]
      and [@history.now.chart] + @history.future() == before.future()
  } else if @history.now.chart != before.now.chart {
    @history.past() == before.past() + [before.now.chart] and not command is :undo | :redo
  } else {
    @history.past() == before.past() and @history.future() == before.future()
  }

  // Looking around never changes a stitch.
  claim if command is :move(_, _)
      | :row_start
      | :row_end
      | :next_flag
      | :digit(_)
      | :open_repeat
      | :cancel
      | :switch_mode
      | :switch_instructions {
    @history.now.chart == before.now.chart
  }

  // A count is the number that its digits spell, and lasts for just one other command.
  claim match command {
    :digit(digit) => if 0 <= digit <= 9 { has_digit_added(@count, old @count, digit) }
    else => @count is none
  }

  // A stitch is placed exactly that many times.
  claim if command is :place(stitch) and old @count is some(:exactly(number)) {
    @history.now.column == before.now.column + number
      and every at in before.now.column..@history.now.column {
        @history.now.stitches()[at] == stitch
      }
  }

  // A count that's too large places, moves, erases and repeats nothing, and the notice says why.
  claim if old @count is some(:too_large)
      and command is :place(_) | :move(_, _) | :erase_next | :erase_previous | :close_repeat {
    @history.now == before.now and @repeat_start == old @repeat_start and @notice == count_refusal
  }

  @notice.clear()
  typed = @count.take()
  if typed is some(:too_large) and command.uses_count() {
    if command is :digit(_) { @count = typed }
    return @notice.add(count_refusal)
  }

  now = @history.now
  count: Count? = if typed is some(:exactly(number)) { number } else { none }
  times = count else 1
  match command {
    :place(stitch) => @history.go_to(now.with_stitches(List.filled(times, stitch), @mode))
    :digit(digit) => @set_count((count else 0) * 10 + digit)
    :open_repeat => @repeat_start = now.column
    :close_repeat => @close_repeat(count else 2)
    :box => @box()
    :box_every_row => @box_every_row()
    :cancel => @repeat_start = none
    :move(rows, columns) =>
      @history.go_to(now.moved_to(now.row + rows * times, now.column + columns * times))
    :row_start => @history.go_to(now.moved_to(now.row, 0))
    :row_end => @history.go_to(now.moved_to(now.row, now.stitches().size))
    :next_flag => @history.go_to(now.at_next_flag() else return @notice.add("Every row adds up."))
    :erase_next => @history.go_to(now.without_next(times))
    :erase_previous => @history.go_to(now.without_previous(times))
    :erase_rest => @history.go_to(now.without_next(now.stitches().size))
    :add_row => @history.go_to(now.with_plain_row())
    :copy_row => @history.go_to(now.with_row_copied())
    :remove_row => @history.go_to(now.without_row())
    :switch_mode => @mode = if @mode == :insert { :overwrite } else { :insert }
    :switch_knitting => @history.go_to(now.with_next_knitting())
    :switch_instructions => @shows_instructions = not @shows_instructions
    :undo => if not @history.undo() { @notice.add("There's nothing to undo.") }
    :redo => if not @history.redo() { @notice.add("There's nothing to redo.") }
  }

  if @history.now.row != now.row or command is :remove_row | :undo | :redo { @repeat_start = none }
  is_overwrite = command is :place(_) and @mode == :overwrite
  if not is_overwrite { @shift_repeat(now) }
}

spec fn has_digit_added(after: TypedCount?, before: TypedCount?, digit: Int) -> Bool {
  number = match before {
    none => digit
    some(:exactly(earlier)) => earlier * 10 + digit
    some(:too_large) => return after is some(:too_large)
  }

  if number <= 9999 {
    after is some(:exactly(count)) and count == number
  } else {
    after is some(:too_large)
  }
}

// If cells were inserted or erased before an open repeat, its start moves with its stitches.
fn App.shift_repeat(edit self, before: Draft) {
  start = @repeat_start else return
  edited_at = min(before.column, @history.now.column)
  growth = @history.now.stitches().size - before.stitches().size
  if edited_at < start { @repeat_start = max(start + growth, edited_at) }
}

fn App.set_count(edit self, number: Int) {
  if Count.of(number) is some(count) {
    @count = :exactly(count)
  } else {
    @count = :too_large
    @notice = count_refusal
  }
}

// For a key that does something other than a command. It leaves any other count or notice alone.
pub fn App.drop_refused_count(edit self) {
  if @count is some(:too_large) { @count = none }
  if @notice == count_refusal { @notice.clear() }
}

// Returns the cells that closing the repeat would repeat.
pub fn App.marked(self) -> Span {
  cursor = @history.now.column
  Span { start: min(@repeat_start else cursor, cursor), end: cursor }
}

// The marked stitches are already there once, so they're placed one time fewer.
fn App.close_repeat(edit self, times: Count) {
  now = @history.now
  body = now.stitches()[@marked().start..@marked().end]
  if body.is_empty() or times == 0 {
    @notice = "To repeat, type ( and some stitches, then how many times and )."
  } else if body.size * (times - 1) > most_at_once {
    @notice = "That would place more than {most_at_once} stitches at once."
  } else {
    @history.go_to(now.with_stitches(body.repeat(times - 1), @mode))
    @repeat_start = none
  }
}

// Boxes the marked stitches. With no repeat open, it removes the row's box.
fn App.box(edit self) {
  now = @history.now
  marked = @marked()
  if marked.start < marked.end {
    @history.go_to(now.with_box(marked))
    @repeat_start = none
  } else if @repeat_start is none and now.box() is not none {
    @history.go_to(now.with_box(none))
  } else {
    @notice = "To box a repeat, type ( and some stitches, then b."
  }
}

fn App.box_every_row(edit self) {
  boxed = @history.now.with_box_in_every_row() catch short {
    @notice = "Row {short.row + 1} is too short for this box, so nothing has changed."
    return
  }

  @history.go_to(boxed)
}
