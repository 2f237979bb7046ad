// Types on the real screen, beside a plain model of the keys in README.md.
import io
import system { FakeDisk }
import ./charts { Chart, Knitting }
import ./editors { Editor }
import ./keyboard
import ./samples { chart_of, random_boxed_chart, random_chart }
import ./storage
import ./workspace { Workspace }

with Fs, Disk, FileInfo, FileControl = FakeDisk.new()

table Press   | keys: Str {
  knit        | "k"
  yarn_over   | "o"
  decrease    | "/"
  increase    | "w"
  no_stitch   | "x"
  zero        | "0"
  two         | "2"
  three       | "3"
  set_mark    | "("
  copy_marked | ")"
  box         | "b"
  box_all     | "B"
  escape      | keyboard.escape
  up          | keyboard.up
  down        | keyboard.down
  right       | keyboard.right
  left        | keyboard.left
  page_up     | keyboard.page_up
  page_down   | keyboard.page_down
  home        | keyboard.home
  end         | keyboard.end
  insert      | keyboard.insert
  letter_i    | "i"
  delete      | keyboard.delete
  backspace   | keyboard.backspace
  clear       | "c"
  enter       | "\r"
  duplicate   | "d"
  delete_row  | "D"
  knitting    | "f"
  undo        | "u"
  redo        | "r"
  control_k   | keyboard.control_k
}

fn Press.uses_count(self) -> Bool {
  self is :knit | :yarn_over | :decrease | :increase | :no_stitch | :copy_marked | :delete
    | :backspace | :up | :down | :left | :right | :page_up | :page_down
}

// The model keeps no edges for a box. Each cell knows whether it's in one.
data Cell { stitch: Stitch, is_boxed: Bool }

data Version { rows: List<List<Cell>>, knitting: Knitting, row: Int = 0, column: Int = 0 }

type Model {
  now: Version,
  is_inserting: Bool = false,
  // Every digit that's been typed since the last command, however many there are.
  digits: Text = "",
  shows_refusal: Bool = false,
  mark: Int? = none,
  // Each change has the version before it, and the one after.
  done: List<(Version, Version)> = [],
  undone: List<(Version, Version)> = [],
}

fn Model.place(edit self, stitches: [Stitch]) {
  for stitch in stitches {
    if @is_inserting or @now.column == @now.rows[@now.row].size {
      edit cells = @now.rows[@now.row]
      is_boxed = [@now.column - 1, @now.column].all(at => cells.get(at)?.is_boxed else false)
      cells.insert(@now.column, Cell { stitch, is_boxed })
      @push_mark(1)
    } else {
      @now.rows[@now.row][@now.column].stitch = stitch
    }

    @now.column += 1
  }
}

fn Model.erase(edit self) {
  if @now.column == @now.rows[@now.row].size { return }
  _ = @now.rows[@now.row].remove(@now.column)
  @push_mark(-1)
}

// The mark sits between two stitches, and moves when they do.
fn Model.push_mark(edit self, cells: Int) {
  if @mark is some(start) and start > @now.column { @mark = start + cells }
}

fn Version.move(edit self, rows: Int, columns: Int) {
  @row = (@row + rows).clamp(0, @rows.size - 1)
  @column = (@column + columns).clamp(0, @rows[@row].size)
}

fn Model.press(edit self, press: Press) {
  if press == :control_k { return }
  is_digit = press is :zero | :two | :three
  if is_digit { @digits.add(press.keys) }
  is_too_large = @digits.bytes[@digits.skip(0, "0")..].size > 4
  @shows_refusal = is_too_large and (is_digit or press.uses_count())
  if is_digit { return }
  count = replace(edit @digits, "").to_int()
  if @shows_refusal { return }

  before = copy @now
  cells = before.rows[before.row]
  times = count else 1
  match press {
    :knit => @place(List.filled(times, Stitch.knit))
    :yarn_over => @place(List.filled(times, Stitch.yarn_over))
    :decrease => @place(List.filled(times, Stitch.right_decrease))
    :increase => @place(List.filled(times, Stitch.three_from_one))
    :no_stitch => @place(List.filled(times, Stitch.no_stitch))
    :set_mark => @mark = before.column
    :copy_marked => if @mark is some(start) and start < before.column {
      copies = (count else 2) - 1
      if copies < 0 or copies * (before.column - start) > 9999 { return }
      @place(cells[start..before.column].map(cell => cell.stitch).repeat(copies))
      @mark = none
    }
    :box => if @mark is none {
      for edit cell in @now.rows[before.row] { cell.is_boxed = false }
    } else if @mark is some(start) and start < before.column {
      for at, edit cell in @now.rows[before.row] { cell.is_boxed = start <= at < before.column }
      @mark = none
    }
    :box_all => {
      columns = List.filled_by(cells.size, at => at).filter(at => cells[at].is_boxed)
      if before.rows.any(row => columns.any(at => at >= row.size)) { return }
      for edit row in @now.rows {
        for at, edit cell in row { cell.is_boxed = columns.has(at) }
      }
    }
    :escape => @mark = none
    :up => @now.move(times, 0)
    :down => @now.move(-times, 0)
    :left => @now.move(0, times)
    :right => @now.move(0, -times)
    :page_up => @now.move(10 * times, 0)
    :page_down => @now.move(-10 * times, 0)
    :home => @now.column = 0
    :end => @now.column = cells.size
    :insert | :letter_i => @is_inserting = not @is_inserting
    :delete => for _ in 0..times { @erase() }
    :backspace => for _ in 0..min(times, before.column) {
      @now.column -= 1
      @erase()
    }
    :clear => for _ in cells { @erase() }
    :enter => {
      keeps_box = cells.any(cell => cell.is_boxed and cell.stitch.uses > 0)
      var plain = List<Cell>()
      for cell in cells {
        is_boxed = cell.is_boxed and keeps_box
        if cell.stitch == :no_stitch { plain.push(Cell { stitch: :no_stitch, is_boxed }) }
        plain.grow_by(cell.stitch.leaves, Cell { stitch: :knit, is_boxed })
      }

      @now.rows.insert(before.row + 1, plain)
      @now.move(1, -before.column)
    }
    :duplicate => {
      @now.rows.insert(before.row + 1, cells)
      @now.move(1, 0)
    }
    :delete_row => {
      _ = @now.rows.remove(before.row)
      if @now.rows.is_empty() { @now.rows.push([]) }
      @now.move(0, 0)
    }
    :knitting => @now.knitting = match before.knitting {
      :flat => :flat_from_wrong_side
      :flat_from_wrong_side => :round
      :round => :flat
    }
    :undo => if @done.pop() is some(change) {
      @now = change.0
      @undone.push(change)
    }
    :redo => if @undone.pop() is some(change) {
      @now = change.1
      @done.push(change)
    }
    :zero | :two | :three | :control_k => {}
  }

  if @now.row != before.row or press is :delete_row | :undo | :redo { @mark = none }
  if press is not :undo | :redo and (@now.rows != before.rows or @now.knitting != before.knitting) {
    @done.push((before, @now))
    @undone.clear()
  }
}

fn version_of(chart: Chart, row: Int, column: Int) -> Version {
  Version {
    rows: chart.rows.map(each_row => List.filled_by(each_row.stitches.size, at => {
      Cell { stitch: each_row.stitches[at], is_boxed: each_row.is_boxed(at) }
    })),
    knitting: chart.knitting,
    row,
    column,
  }
}

fn follow(chart: Chart, presses: [Press]) {
  io.save("a", storage.encode(chart))
  var editor = Editor(Workspace.from_file("a"), (30, 6))
  var model = Model { now: version_of(chart, 0, 0) }
  for press in presses {
    model.press(press)
    editor.press(press.keys)
    now = editor.state.app.history.now
    expect version_of(now.chart, now.row, now.column) == model.now
    expect editor.state.app.mark == model.mark
    expect (editor.state.app.message() == "A count can't be more than 9999.") == model.shows_refusal
  }
}

test "the editing keys do what a plain model does" (seed: u64, presses: List<Press>) {
  follow(
    each(random_chart(seed, 14, 14), random_boxed_chart(seed, 14, 14)),
    presses.first_items(40),
  )
}

test "every key does the same after a count, or in a repeat, and is undone and redone" {
  rows = List.filled(25, "kpo/wx".repeat(4))
  chart = chart_of(rows.map(row => row[..]))
  var presses = List<Press>()
  for press in Press.all {
    presses.extend([:page_down, :page_down, :page_up, :home, :three, :left, :set_mark, :two, :left])
    presses.extend([:two, press, :copy_marked, :undo, :redo, :undo])
  }

  follow(chart, each([Press.escape], [Press.insert]) + presses)
}

test "every key does exactly the number that was typed before it, or refuses it" {
  typed = each("0", "00", "02", "20", "000003", "2000", "20000", "200002", "2".repeat(25))
  var presses: List<Press> = [:up, :left, :set_mark, :two, :left]
  for digit in typed.chars {
    presses.push(Press.all.first_where(press => press.keys == "{digit}") else panic("no such key"))
  }

  presses.extend([each(Press.all), :knit, :copy_marked])
  follow(chart_of(["ptvo/", "kpkpk", "kk"]), presses)
}

test "an open repeat keeps its stitches, whatever is edited before it or inside it" {
  var presses: List<Press> = [each(:escape, :insert), :three, :left, :set_mark, :home]
  presses.grow_by(each(0..6), :left)
  if each(false, true) { presses.push(:two) }
  presses.extend([each(:knit, :delete, :backspace, :clear), :increase, :end, :copy_marked])
  follow(chart_of(["ptvo/"]), presses)
}

test "a box keeps its stitches, whatever is pressed before it, at its edges or inside it" {
  var presses: List<Press> = [each(:escape, :insert)]
  presses.grow_by(each(0..7), :left)
  presses.extend([
    :two,
    each(:knit, :delete, :backspace, :clear, :enter, :box, :box_all),
    :undo,
    :redo,
  ])
  follow(chart_of(["pt(wx/)v", "k(k)kkk"]), presses)
}
