// Reads the screen as a knitter would, knowing only what's drawn on it.
import extra/tui { Frame, Style }

pub data Glyph { char: Char, style: Style }

pub fn Glyph.is_lit(self) -> Bool { @style.reverse and @style.color == :yellow }

pub fn Glyph.is_cursor(self) -> Bool { @style.reverse and @style.color == :cyan }

// Returns each cell of each line. Everything that these tests draw is one cell wide.
fn glyphs(frame: Frame) -> List<List<Glyph>> {
  frame.runs().map(runs => {
    var line =
      runs.flat_map(run => run.text.char_list().map(char => Glyph { char, style: run.style }))
    line.grow_to(frame.columns, Glyph { char: ' ', style: Style {} })
    line
  })
}

pub fn text_of(line: [Glyph]) -> Text { line.map(glyph => "{glyph.char}").join("") }

fn position_of(word: Str, line: [Glyph]) -> Int? {
  (before, some(_)) = text_of(line).cut_text(word) else return none
  before.char_count()
}

// Returns what's inside the box of instructions, a line at a time.
pub fn instruction_lines(frame: Frame) -> List<List<Glyph>> {
  glyphs(frame).filter_map(line => {
    start = try position_of("│", line)
    line[start + 1..line.size - 1].list()
  })
}

// A line of the chart, which is split where its margin begins.
pub data ChartLine { y: Int, cells: List<Glyph>, margin: List<Glyph> }

// Returns the line of column numbers and headings, and then the rows from the bottom up.
pub fn chart_lines(frame: Frame) -> List<ChartLine> {
  lines = glyphs(frame)
  bottom = lines.find_where(line => text_of(line).contains(" uses ")) else panic("no headings")
  start = (position_of("row ", lines[bottom]) else panic("no margin")) - 1
  end = position_of("╰", lines[bottom]) else frame.columns

  var found = List<ChartLine>()
  for y in reverse 1..bottom + 1 {
    if text_of(lines[y][..end]).is_blank() { continue }
    found.push(ChartLine { y, cells: lines[y][..start], margin: lines[y][start..end] })
  }

  found
}
