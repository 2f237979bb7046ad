// Writes a chart out in words.
import ./actions { Action }
import ./charts { Chart, is_wrong_side, left_by, left_by_box, needs_flag, used_by, used_by_box }
import ./folding { Phrase, fold }
import ./repeats { is_counted }
import ./rows { Span }
import ./stitches { loops_left }

// One row's instructions.
pub data Line { heading: Text, phrases: List<Phrase>, count: Text, warning: Text? }

spec fn counted(number: Int, one: Str, many: Str) -> [u8] {
  decimal_with_commas(number) + " " + if number == 1 { one } else { many }
}

pub fn line(chart: Chart, row: Size) -> Line {
  require row < chart.rows.size
  claim (result.warning is none) == (chart.mismatch(row) is none)
  claim if needs_flag(chart, row) {
    result.warning is some(warning)
      and warning
        == if used_by(chart, row) != left_by(chart, row - 1) {
          "!! This row needs "
            + counted(used_by(chart, row), "loop", "loops")
            + ", but the row below leaves "
            + decimal_with_commas(left_by(chart, row - 1))
            + "."
        } else {
          "!! This row's repeat needs "
            + counted(used_by_box(chart, row), "loop", "loops")
            + ", but the repeat below leaves "
            + decimal_with_commas(left_by_box(chart, row - 1))
            + "."
        }
  }

  // The heading names the side that the row is written for.
  claim result.heading
    == if chart.knitting == :round {
      "Rnd " + signed_decimal(row + 1) + ":"
    } else {
      "Row " + signed_decimal(row + 1) + if is_wrong_side(chart, row) { " (WS):" } else { " (RS):" }
    }

  claim result.count == "(" + counted(left_by(chart, row), "st", "sts") + ")"

  // What's written is the row as the hands work it.
  claim folding.unfolds_to(result.phrases, chart.actions(row))

  side = if chart.side(row) == :right { "RS" } else { "WS" }
  Line {
    heading: if chart.knitting == :round { "Rnd {row + 1}:" } else { "Row {row + 1} ({side}):" },
    phrases: fold(chart.actions(row)),
    count: "({loops_left(chart.rows[row].stitches).with_noun("st", "sts")})",
    warning: chart.mismatch(row).map(mismatch => "!! " + mismatch.explanation("This row")),
  }
}

// A phrase's words name each of its actions in order, and give the number of each repeat.
spec fn worded(phrase: Phrase) -> [u8] {
  match phrase {
    :once(:k) => "k1"
    :once(:p) => "p1"
    :once(action) => action.abbreviation().bytes
    :repeat([:once(:k)], times) => "k" + signed_decimal(times)
    :repeat([:once(:p)], times) => "p" + signed_decimal(times)
    :repeat(body, times) => {
      inside = body.map(inner => worded(inner)).join(", ")
      (if inside.contains("(") { "[" + inside + "]" } else { "(" + inside + ")" })
        + if times == 2 { " twice".bytes } else { " " + signed_decimal(times) + " times" }
    }
  }
}

// A repeat has round brackets, or square ones if there are round ones inside it.
pub fn phrase_text(phrase: Phrase) -> Text {
  claim result == worded(phrase)

  match phrase {
    :once(action) if is_counted(action) => "{action.abbreviation()}1"
    :once(action) => action.abbreviation()
    :repeat([:once(action)], times) if is_counted(action) => "{action.abbreviation()}{times}"
    :repeat(body, times) => {
      inside = body.map(phrase_text).join(", ")
      group = if inside.contains("(") { "[{inside}]" } else { "({inside})" }
      if times == 2 { "{group} twice" } else { "{group} {times} times" }
    }
  }
}

// A phrase's `actions` are the positions, in the order of work, of those that it stands for.
pub type Part = heading | phrase(actions: Span) | plain | warning

spec fn listed(items: [Text]) -> [u8] {
  last = items.last() else return []
  if items.size == 1 { last.bytes } else { listed(items[..items.size - 1]) + ", " + last }
}

pub fn Line.parts(self) -> List<(Part, Text)> {
  // The parts spell the whole row, and only a warning is marked as one.
  claim result.flat_map(part => part.1.bytes)
    == @heading
      + " "
      + (if @phrases.is_empty() { "no stitches".bytes } else { listed(@phrases.map(phrase_text)) })
      + ". "
      + @count
      + match @warning {
        some(warning) => " " + warning.bytes
        none => []
      }

  claim result.any(part => part.0 == :warning) == (@warning is not none)

  var parts: List<(Part, Text)> = [(:heading, @heading)], start = 0
  for index, phrase in @phrases {
    invariant parts.flat_map(part => part.1.bytes)
      == @heading
        + if index == 0 { "".bytes } else { " " + listed(@phrases[..index].map(phrase_text)) }

    end = start + phrase.action_count()
    parts.push((:plain, if index == 0 { " " } else { ", " }))
    parts.push((:phrase(Span { start, end }), phrase_text(phrase)))
    start = end
  }

  if @phrases.is_empty() { parts.push((:plain, " no stitches")) }
  parts.push((:plain, ". {@count}"))
  if @warning is some(warning) { parts.push((:warning, " {warning}")) }
  parts
}

pub fn Line.text(self) -> Text {
  claim result == @parts().flat_map(part => part.1.bytes)

  var text = ""
  for (_, words) in @parts() { text.add(words) }
  text
}

pub fn cast_on(chart: Chart) -> Text {
  // A knitter who casts on this many has just the loops that her hands take in row 1.
  claim result
    == "Cast on "
      + counted(used_by(chart, 0), "stitch", "stitches")
      + if chart.knitting == :round {
        ", and join to work in the round."
      } else {
        ", and work flat."
      }

  stitches = chart.cast_on().with_noun("stitch", "stitches")
  if chart.knitting == :round {
    "Cast on {stitches}, and join to work in the round."
  } else {
    "Cast on {stitches}, and work flat."
  }
}

// Returns the whole pattern, as it's exported.
pub fn document(chart: Chart) -> Text {
  claim result.starts_with(flags_warning(chart) + cast_on(chart) + "\n\n" + all_rows(chart))

  "{flags_warning(chart)}{cast_on(chart)}\n\n{all_rows(chart)}\n{glossary(chart)}"
}

fn flags_warning(chart: Chart) -> Text {
  claim if any row in 0..chart.rows.size { needs_flag(chart, row) } {
    result.starts_with("!! The counts don't add up in ")
  } else {
    result == ""
  }

  flagged = chart.flagged_rows()
  if flagged.is_empty() { return "" }
  numbers = flagged.map(row => "{row + 1}").join(", ")
  rows = if flagged.size == 1 { "row" } else { "rows" }
  "!! The counts don't add up in {rows} {numbers}.\n\n"
}

fn all_rows(chart: Chart) -> Text {
  // Each row is written once, in order.
  claim result
    == range_list(0, chart.rows.size).flat_map(row => line(chart, row).text().bytes + "\n")

  var text = ""
  for row in 0..chart.rows.size { text.add("{line(chart, row).text()}\n") }

  text
}

fn glossary(chart: Chart) -> Text {
  var used = Set<Action>()
  for row in 0..chart.rows.size { used.extend(chart.actions(row)) }

  var text = "Work what's in brackets as many times in all as it says.\n"
  text.add("The count after each row is what's on the needle when it's done.\n")
  for action in Action.all.filter(action => used.has(action)) {
    text.add("{action.abbreviation()}: {action.meaning}\n")
  }

  text
}
