// The editor's state, and what the knitter can do to it. Nothing here knows about keys or the
// screen.
import ./charts { Chart }
import ./drafts { Mode }
import ./history { History }
import ./stitches { Stitch }

pub data App {
  history: History,
  mode: Mode = :overwrite,
  shows_instructions: Bool = true,
  // What came of the last command. It's shown until the next one.
  notice: Text = "",
}

pub type Command =
  | place(Stitch)
  | move(rows: Int, columns: Int)
  | row_start
  | row_end
  | next_flag
  | erase_next
  | erase_previous
  | erase_rest
  | add_row
  | copy_row
  | remove_row
  | switch_mode
  | switch_knitting
  | switch_instructions
  | undo
  | redo

pub fn App.new(take chart: Chart) -> App { App { history: History.new(chart) } }

pub fn App.perform(edit self, command: Command) {
  @notice.clear()
  now = @history.now
  match command {
    :place(stitch) => @history.go_to(now.with_stitches([stitch], @mode))
    :move(rows, columns) => @history.go_to(now.moved_to(now.row + rows, now.column + columns))
    :row_start => @history.go_to(now.moved_to(now.row, 0))
    :row_end => @history.go_to(now.moved_to(now.row, now.stitches().size))
    :next_flag => @history.go_to(now.at_next_flag() else return @notice.add("Every row adds up."))
    :erase_next => @history.go_to(now.without_next(1))
    :erase_previous => @history.go_to(now.without_previous(1))
    :erase_rest => @history.go_to(now.without_next(now.stitches().size))
    :add_row => @history.go_to(now.with_plain_row())
    :copy_row => @history.go_to(now.with_row_copied())
    :remove_row => @history.go_to(now.without_row())
    :switch_mode => @mode = if @mode == :insert { :overwrite } else { :insert }
    :switch_knitting => @history.go_to(now.with_next_knitting())
    :switch_instructions => @shows_instructions = not @shows_instructions
    :undo => if not @history.undo() { @notice.add("There's nothing to undo.") }
    :redo => if not @history.redo() { @notice.add("There's nothing to redo.") }
  }
}
