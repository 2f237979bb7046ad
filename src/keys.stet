// Which key gives which command.
import extra/tui { Key }
import ./app { Command }
import ./stitches { Stitch }

const page_rows = 10

pub fn command_for(key: Key) -> Command? {
  if key is :char(char) and Stitch.from_key(char) is some(stitch) { return :place(stitch) }
  if key is :char(char) and char.to_digit(10) is some(digit) { return :digit(digit) }
  editing_command(key)
}

// Rows count up the screen, and columns to the left.
table editing_command(key: Key) -> Command? {
  :up                   => :move(1, 0)
  :down                 => :move(-1, 0)
  :left                 => :move(0, 1)
  :right                => :move(0, -1)
  :page_up              => :move(page_rows, 0)
  :page_down            => :move(-page_rows, 0)
  :home                 => :row_start
  :end                  => :row_end
  :char('(')            => :set_mark
  :char(')')            => :copy_marked
  :char('b')            => :box
  :char('B')            => :box_every_row
  :escape               => :cancel
  :char('n')            => :next_flag
  :delete               => :erase_next
  :backspace            => :erase_previous
  :char('c')            => :erase_rest
  :enter                => :add_row
  :char('d')            => :copy_row
  :char('D')            => :remove_row
  :char('i') or :insert => :switch_mode
  :char('f')            => :switch_knitting
  :tab                  => :switch_instructions
  :char('u')            => :undo
  :char('r')            => :redo
  else                  => none
}
