// Reads back what the screen shows.
import random
import system { FakeDisk }
import extra/tui { Frame }
import ./charts { Chart, Knitting }
import ./editors { Editor }
import ./exports
import ./folding { Phrase }
import ./instructions
import ./keyboard { backspace, delete, down, escape, home, left, right, up }
import ./needles { knitted }
import ./patterns { in_full }
import ./samples { chart_of, random_boxed_chart, random_chart }
import ./screens { chart_lines, instruction_lines, text_of }
import ./stitches { Stitch }

with Fs, Disk, FileInfo, FileControl = FakeDisk.new()

fn frame_after(typed: Str, size: (Int, Int) = (80, 24)) -> Frame {
  var editor = Editor(size: size)
  editor.press(typed)
  editor.frame
}

fn screen_after(typed: Str) -> Text { frame_after(typed).text() }

// Returns the symbols that are lit up on each line, from the top down.
fn lit_after(typed: Str) -> List<Text> {
  frame_after(typed)
    .runs()
    .map(
      line => line
        .filter(run => run.style.reverse and run.style.color == :yellow)
        .map(run => run.text)
        .join("")
    )
    .filter(text => not text.is_empty())
}

test "rows go up and stitches go left, with their counts in the margin" {
  screen = screen_after("kkp\rko/")
  expect screen.contains("/ ○ ·    2→    3      3")
  expect screen.contains("– · ·    1←    3      3")
  expect screen.contains("all rows add up")
}

test "a row that doesn't add up is flagged until it's mended" {
  screen = screen_after("kkk\r/")
  expect screen.contains("· · / !  2→    4      3") and screen.contains("! 1 row flagged")
  expect screen.contains("Row 2 needs 4 loops, but the row below leaves 3.")
  expect not screen_after("kkk\r/o").contains("!")
}

test "a flag that has scrolled away is still counted, and n finds it" {
  typed = "kk\r/" + "\r".repeat(60)
  expect screen_after(typed).contains("! 1 row flagged")
    and not screen_after(typed).contains("!  2")
  expect screen_after(typed + "n").contains("!  2→")
}

test "a row whose box doesn't add up is flagged, counted and found" {
  typed = "k(4kbk\rkokkk/"
  expect screen_after(typed).contains("!  2→    6      6")
    and screen_after(typed).contains("! 1 row flagged")
  expect screen_after(typed + down + "n")
    .contains("! Row 2's repeat needs 3 loops, but the repeat below leaves 4.")
}

test "B mends a row that was boxed alone" {
  typed = "6k\r\r{left}(4{left}b"
  expect screen_after(typed).contains("! 1 row flagged")
  expect screen_after(typed)
    .contains("! Row 3's repeat needs 4 loops, but the repeat below leaves 0.")
  expect screen_after(typed + "B").contains("all rows add up")
  expect screen_after(typed + "Bu") == screen_after(typed)
  expect screen_after("3k\r6k\r{left}(4{left}bB").contains("Row 1 is too short")
}

test "the cursor lights up what its stitch grew from" {
  chart = "kptkk\r/xo\\k\rkac"
  expect lit_after(chart + right) == ["· \\ ○ ", "· · Ω "]
  expect lit_after(chart + right + right) == ["/ ", "– · "]
  expect lit_after(chart).is_empty()
}

test "the status line says what the hands do at the cursor" {
  expect screen_after("kk\r/o" + home)
    .contains("Row 2, column 1: right decrease (p2tog), uses 2, leaves 1")
  expect screen_after("w" + home).contains("three from one (kyok), uses 1, leaves 3")
}

test "a box's edges are drawn between the stitches, which stay where they are" {
  expect screen_after("k(o/bk").contains(" ·[/ ○]·    1←")
  expect screen_after("(kkb").contains(" [· ·]   1←")
  expect screen_after("k(obk").contains(" ·[○]·    1←")
  expect screen_after("k(o/bkb").contains(" · / ○ ·    1←")
}

test "in a box, the status line also gives the loops that it uses and leaves" {
  expect screen_after("k(wobk{right}2{right}")
    .contains("(kyok), uses 1, leaves 3  Box uses 1, leaves 4")
  expect screen_after("(ob{home}").contains("Box uses 0, leaves 1")
  expect not screen_after("k(wobk" + each(right, home)).contains("Box")
}

test "a full status line still has both the box's counts and the row's flag" {
  expect screen_after("k(4kbk\rkokkk/2{right}").contains("the repeat below leaves 4.  Box 3→4")
  expect screen_after("(oaob2{right}").contains("(cdd), uses 3, leaves 1  Box 3→3")
}

test "the editing keys" {
  expect screen_after("kpo{home}it").contains("○ – · Ω    1←")
  expect screen_after("kpo{home}{left}{delete}").contains("  ○ ·    1←")
  expect screen_after("kpo{backspace}").contains("  – ·    1←")
  expect screen_after("kpd").contains("– ·    2→")
  expect screen_after("kpdo{down}D{up}").contains("○ – ·    1←")
  expect screen_after("kdff").contains("·    2←")
  expect screen_after("kpouur").contains("  – ·    1←")
  expect screen_after("u").contains("nothing to undo")
}

test "n and r say so if they have nothing to do" {
  expect screen_after("kk\rn").contains("Every row adds up.")
  expect screen_after("kk\rnr").contains("There's nothing to redo.")
}

test "a wide chart scrolls to the cursor" {
  typed = "p" + "k".repeat(99) + "o"
  expect screen_after(typed).contains("○ · ·") and screen_after(typed).contains("100")
  expect screen_after(typed + home).contains("‹")
    and screen_after(typed + home).contains("· –    1←")
}

test "column 125 isn't numbered 25 at the left edge" {
  numbers = text_of(chart_lines(frame_after("\t124k", (81, 24)))[0].cells)
  expect numbers.words().has("120") and not numbers.words().has("25")
}

test "a narrow terminal still shows which row is flagged" {
  expect frame_after("kkk\r/\r", (26, 9)).text().contains("!  2→")
}

test "any size of terminal will do" {
  size = (each(1, 2, 19, 21, 300), each(1, 2, 3, 4, 90))
  expect frame_after("kko/\r\r" + left, size).rows == size.1
}

// Returns what's highlighted as the cursor: its cell, and its phrase in the instructions.
fn cursor_after(typed: Str) -> List<Text> {
  frame_after(typed)
    .runs()
    .flatten()
    .filter(run => run.style == chart_view.cursor_style)
    .map(run => run.text)
}

test "the instructions follow each change, and Tab hides them" {
  expect screen_after("kkk").contains("Cast on 3 stitches")
  expect screen_after("kkk\rp").contains("Row 2 (WS): p2, k1.")
  expect screen_after("kkk\rpu").contains("Row 2 (WS): p3.")
  expect not screen_after("kkk\t").contains("Cast on")
}

test "the phrase at the cursor is highlighted, on either side" {
  expect cursor_after("kkxpo{right}{right}") == ["p1", "– "]
  expect cursor_after("kkkk\rpkkk{home}") == ["k1", "– "]
  expect cursor_after("kkxpo{home}{left}{left}") == ["░ "]
}

test "the instructions scroll to the cursor's row, and to its phrase in a long row" {
  tall = "k" + "\r".repeat(80)
  expect screen_after(tall).contains("Row 81 (RS)") and not screen_after(tall).contains("Cast on")
  expect screen_after(tall + down.repeat(40)).contains("Row 41 (RS)")

  var long = ""
  for count in 1..25 { long.add("k".repeat(count) + "o><ao[]mtv") }
  expect cursor_after(long + "w" + right).has("kyok")
}

test "a count and an open repeat show in the title bar" {
  expect screen_after("(ko12").contains("( repeat  × 12")
  expect screen_after("9k4{right}").contains("column 6")
}

test "the title bar says how the chart is knitted, and how stitches are placed" {
  expect screen_after("").contains("untitled.lace  flat, RS first  overwrite")
  expect screen_after("fi").contains("untitled.lace*  flat, WS first  insert")
  expect screen_after("ff").contains("untitled.lace*  in the round")
}

test "a long name is cut short, so that the title bar still counts the flags" {
  var editor = Editor(Workspace.named("a-very-long-name-for-a-lace-shawl.lace"))
  editor.press("kk\r/")
  title = editor.screen().lines()[0].trim()
  expect title.starts_with("a-very-long-name-for-a-…*") and title.ends_with("! 1 row flagged")
}

test "the stitches of an open repeat are underlined" {
  runs = frame_after("kk\rp(o/").runs().flatten()
  expect runs.filter(run => run.style.underline).map(run => run.text) == ["/ ○ "]
}

test "a repeat keeps its stitches when one before it is erased" {
  expect screen_after("kk({backspace}o/3)").contains("  / ○ / ○ / ○ ·    1←")
}

test "? lists every stitch, and takes no stitches while it's open" {
  screen = screen_after("?k")
  expect Stitch.all.all(stitch => screen.contains("{stitch.key} {stitch.symbol} {stitch.title}"))
  expect screen.contains("go back") and not screen.contains("untitled.lace*")
}

test "? explains boxes" {
  screen = screen_after("?")
  expect ["b alone unboxes", "box all rows as this one", "as often as the width needs."].all(
    words => screen.contains(words)
  )
}

test "no keys can crash the editor, or hide a flag in the cursor's row" (choices: List<u8>) {
  pool = "ko/awx\r\r2()bBcdDifnurysSeO?q\t".char_list().map(char => "{char}")
    + [backspace, escape, up, down, left, right, home, delete]
  var editor = Editor(size: (70, 14))
  for choice in choices.first_items(40) {
    editor.press(pool[choice % pool.size])
    screen = editor.screen()
    now = editor.state.app.history.now
    if editor.state.dialog is none and editor.state.app.message().is_empty() {
      expect ["", "'s repeat"].any(part => screen.contains("! Row {now.row + 1}{part} needs"))
        == (now.chart.mismatch(now.row) is not none)
    }
  }
}

fn frame_of(draft: Draft, size: (Int, Int)) -> Frame {
  var editor = Editor(size: size)
  editor.state.app.history.go_to(draft)
  editor.press("")
  editor.frame
}

// Returns a chart with the cursor anywhere in it, and the size of a terminal.
fn random_scene(seed: u64, most_rows: Int, most_loops: Int) -> (Draft, (Int, Int)) {
  var rng = random.new(seed +% 1)
  chart =
    each(random_chart(seed, most_rows, most_loops), random_boxed_chart(seed, most_rows, most_loops))
  row = rng.below(chart.rows.size)
  column = rng.below(chart.rows[row].stitches.size + 1)
  (Draft { chart, row, column }, (50 + rng.below(50), 8 + rng.below(16)))
}

// Returns the loops that a row's box uses and leaves, as a flag counts them.
fn box_counts(chart: Chart, row: Int) -> (Int, Int) {
  box = chart.rows[row].box else return (0, 0)
  cells = chart.rows[row].stitches[box.start..box.end]
  used = cells.sum(stitch => Int(stitch.uses))
  (used, if used == 0 { 0 } else { cells.sum(stitch => Int(stitch.leaves)) })
}

// Returns the counts of a row that doesn't add up: what it needs, and what the row below leaves.
// They come after the words that say if they're its box's.
fn shortfall(chart: Chart, row: Int) -> (Text, Int, Int)? {
  if row == 0 { return none }
  needed = chart.rows[row].stitches.sum(stitch => Int(stitch.uses))
  provided = chart.rows[row - 1].stitches.sum(stitch => Int(stitch.leaves))
  if needed != provided { return ("", needed, provided) }
  (box_needs, _) = box_counts(chart, row)
  (_, box_provides) = box_counts(chart, row - 1)
  if box_needs == box_provides { none } else { ("'s repeat", box_needs, box_provides) }
}

fn is_worked_from_left(chart: Chart, row: Int) -> Bool {
  chart.knitting == if row % 2 == 0 { :flat_from_wrong_side } else { :flat }
}

// Checks every cell and margin on the screen. They're located from the terminal's cursor alone.
fn expect_chart_shown(draft: Draft, size: (Int, Int)) {
  chart = draft.chart
  frame = frame_of(draft, size)
  (cursor_x, cursor_y) = frame.cursor else panic("the cursor is out of sight")
  origins = knitted(chart).get(key_of(draft)) else Set()
  lines = chart_lines(frame)
  expect lines.size - 1 == min(chart.rows.size, size.1 - 5)

  for line in lines[1..] {
    row = draft.row + cursor_y - line.y
    stitches = chart.rows[row].stitches
    is_flagged = shortfall(chart, row) is not none
    expect (line.margin[0].char == '!') == is_flagged
    expect (line.margin[0].style.color == :red) == is_flagged
    expect text_of(line.margin[1..]).words().list() == [
      "{row + 1}{if is_worked_from_left(chart, row) { "→" } else { "←" }}",
      "{stitches.sum(stitch => Int(stitch.uses))}",
      "{stitches.sum(stitch => Int(stitch.leaves))}",
    ]

    // The first cell of a line is kept for the mark on a row that's cut off.
    var last_column = draft.column
    for x in reverse 1..line.cells.size {
      if (cursor_x - x) % 2 != 0 { continue }
      column = draft.column + (cursor_x - x) / 2
      glyph = line.cells[x]
      expect column >= 0 and "{glyph.char}" == (stitches.get(column)?.symbol else " ")
      expect glyph.is_lit() == origins.has((row, column))
      expect glyph.is_cursor() == ((row, column) == key_of(draft))
      last_column = column
    }

    // Between the stitches there's nothing but the edges of the box.
    for column in draft.column + (cursor_x + 2 - line.cells.size) / 2..=last_column + 1 {
      x = cursor_x - 2 * (column - draft.column) + 1
      if x == 0 and stitches.size > column { continue }
      is_in = chart.rows[row].is_boxed(column)
      was_in = chart.rows[row].is_boxed(column - 1)
      expect line.cells[x].char
        == if is_in and not was_in and column <= last_column {
          ']'
        } else if was_in and not is_in and x < line.cells.size - 1 {
          '['
        } else {
          ' '
        }
    }

    expect (line.cells[0].char == '‹') == (stitches.size > last_column + 1)
  }

  // Each number along the bottom ends under its column.
  numbers = text_of(lines[0].cells)
  for x in 0..numbers.size - 1 {
    if numbers[x] == ' ' or numbers[x + 1] != ' ' { continue }
    expect numbers[..x + 1].words().last() == "{draft.column + (cursor_x - x) / 2 + 1}"
  }
}

fn key_of(draft: Draft) -> (Int, Int) { (draft.row, draft.column) }

test "wherever the chart has scrolled, its stitches, lineage, counts and flags are right" (
  seed: u64,
) {
  (draft, size) = random_scene(seed, 30, 40)
  expect_chart_shown(draft, size)
}

test "a shawl that has scrolled both ways lights up the right stitches, and flags other rows" {
  var rows = List.filled(40, "ko/kaoo".repeat(9))
  for row in [17, 24] { rows[row].add("k") }
  chart = chart_of(rows.map(row => row[..]), each(Knitting.all))
  expect_chart_shown(Draft { chart, row: each(20, 39), column: each(3, 32, 60) }, (80, 24))
}

test "the chart is right at any width that can hold its margin and a stitch" {
  chart = chart_of(["kkpk", "ko/kk", "kkkkk"])
  expect_chart_shown(Draft { chart, row: 2, column: 2 }, (each(21..50), 9))
}

test "a narrower terminal says so, and shows no part of a count" {
  screen = frame_of(Draft { chart: chart_of(["k".repeat(77)]) }, (each(6..21), 9)).text()
  expect screen.contains("narrow") and not screen.contains("7")
}

test "column numbers of any length are right, wherever the left edge falls" {
  chart = chart_of(["k".repeat(1100)])
  expect_chart_shown(Draft { chart, column: each(30, 300, 1030) + each(0..5) }, (each(80, 81), 8))
}

test "counts of any length fit in the margin" {
  wide = "w".repeat(each(3400, 34_000))
  chart = chart_of([wide, "a".repeat(wide.size)])
  lines = chart_lines(frame_of(Draft { chart }, (80, 24)))
  expect text_of(lines[2].margin).words().list() == ["2→", "{3 * wide.size}", "{wide.size}"]

  // The counts line up under their headings.
  expect lines.all(
    line => line.margin[line.margin.size - 2].char != ' '
      and line.margin[line.margin.size - 1].char == ' '
  )
}

// Spaces are dropped wherever a line wraps, so they aren't compared.
fn squeezed(text: Str) -> Text { text.replace(" ", "").replace("\n", "") }

fn stitch_count(phrase: Phrase) -> Int {
  match phrase {
    :once(_) => 1
    :repeat(body, times) => times * body.sum(stitch_count)
  }
}

// Returns the words of the phrase in which the knitter makes the cursor's stitch, if there is one.
fn phrase_at_cursor(draft: Draft) -> Text {
  cells = draft.stitches()
  var order = List.filled_by(cells.size, at => at).filter(at => cells[at] != :no_stitch)
  if is_worked_from_left(draft.chart, draft.row) { order.reverse() }
  var ahead = order.find(draft.column) else return ""
  line = instructions.line(draft.chart, draft.row)
  var phrases = copy line.phrases
  if line.from_box is some(from_box) {
    match from_box.body {
      :starred(inside) => phrases.extend(inside)
      :run(_, length) => {
        start = phrases.sum(stitch_count)
        if ahead >= start + length {
          ahead -= length
        } else if ahead >= start {
          return line.text().split_in(ascii_set(":,.")).first_where(words => words.contains(" to "))
            else panic("no run")
        }
      }
    }

    phrases.extend(from_box.after)
  }

  for phrase in phrases {
    ahead -= stitch_count(phrase)
    if ahead < 0 { return instructions.phrase_text(phrase) }
  }

  panic("the phrases end before the cursor")
}

test "the instructions beside the chart are a stretch of the export, warnings and all" (seed: u64) {
  (draft, size) = random_scene(seed, each(3, 20), 12)
  lines = instruction_lines(frame_of(draft, (size.0, size.1 + 6)))
  shown = squeezed(text_of(lines.flatten()))
  (_, some(rest)) =
    in_full(exports.document(draft.chart)).cut_text("Cast on") else panic("no cast-on")
  pattern = squeezed("Cast on" + rest.cut_text("Work what's").0)
  expect pattern.contains(shown)

  // Something is left out only if there's no room for it, and never the cursor's phrase.
  expect shown == pattern or lines.all(line => not text_of(line).is_blank())
  expect squeezed(text_of(lines.flatten().filter(glyph => glyph.is_cursor())))
    == squeezed(phrase_at_cursor(draft))
}

test "a row that comes again is written out beside the chart, and its phrase lights up" {
  chart = chart_of(["ko/k", "kkkk", "ko/k"])
  glyphs = instruction_lines(frame_of(Draft { chart, row: 2, column: 2 }, (80, 24))).flatten()
  expect squeezed(text_of(glyphs)).ends_with(squeezed("Row 3 (RS): k1, yo, k2tog, k1. (4 sts)"))
  expect text_of(glyphs.filter(glyph => glyph.is_cursor())) == "k2tog"
}

test "a flagged row's warning is beside the chart, in red, wherever the cursor is" {
  chart = chart_of(["kk", "kkk", "kkk"])
  lines = instruction_lines(frame_of(Draft { chart, row: each(0..3) }, (80, 24)))
  expect squeezed(text_of(lines.flatten().filter(glyph => glyph.style.color == :red)))
    == squeezed("!! This row needs 3 loops, but the row below leaves 2.")
}

test "the title bar counts every flag, and the status line explains the cursor's" (seed: u64) {
  (draft, size) = random_scene(seed, 30, 12)
  lines = frame_of(draft, (80, size.1)).text().lines().map(line => "{line.trim()}")
  flags = List
    .filled_by(draft.chart.rows.size, row => shortfall(draft.chart, row))
    .count(counts => counts is not none)
  expect lines[0].ends_with(match flags {
    0 => "  all rows add up"
    1 => "  ! 1 row flagged"
    else => "  ! {flags} rows flagged"
  })

  (status, box) = lines[size.1 - 3].cut_text("  Box ")
  expect (box is not none) == draft.chart.rows[draft.row].is_boxed(draft.column)
  if box is some(counts) and draft.box() is some(span) {
    used = draft.stitches()[span.start..span.end].sum(stitch => Int(stitch.uses))
    left_above = draft.stitches()[span.start..span.end].sum(stitch => Int(stitch.leaves))
    expect counts == "uses {used}, leaves {left_above}" or counts == "{used}→{left_above}"
  }

  if shortfall(draft.chart, draft.row) is some((part, needed, provided)) {
    expect status.starts_with("! Row {draft.row + 1}{part} needs {needed} ")
      and status.ends_with(" leaves {provided}.")
  } else {
    expect status.starts_with("Row {draft.row + 1}, column {draft.column + 1}")
  }
}
