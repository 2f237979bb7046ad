// Writes a chart out in words.
import ./actions { Action }
import ./charts { Chart }
import ./folding { Phrase, fold }
import ./lineage { Span }
import ./repeats { is_counted }
import ./stitches { loops_left }

// One row's instructions.
pub data Line { heading: Text, phrases: List<Phrase>, count: Text, warning: Text? }

pub fn line(chart: Chart, row: Size) -> Line {
  require row < chart.rows.size
  claim (result.warning is none) == (chart.mismatch(row) is none)

  // What's written is the row as the hands work it.
  claim folding.unfolds_to(result.phrases, chart.actions(row))

  side = if chart.side(row) == :right { "RS" } else { "WS" }
  Line {
    heading: if chart.knitting == :round { "Rnd {row + 1}:" } else { "Row {row + 1} ({side}):" },
    phrases: fold(chart.actions(row)),
    count: "({loops_left(chart.rows[row].value).with_noun("st", "sts")})",
    warning: chart.mismatch(row).map(mismatch => "!! This row {mismatch.explanation()}."),
  }
}

// A repeat has round brackets, or square ones if there are round ones inside it.
pub fn phrase_text(phrase: Phrase) -> Text {
  match phrase {
    :once(action) if is_counted(action) => "{action.abbreviation()}1"
    :once(action) => action.abbreviation()
    :repeat([:once(action)], times) if is_counted(action) => "{action.abbreviation()}{times}"
    :repeat(body, times) => {
      inside = body.map(phrase_text).join(", ")
      group = if inside.contains("(") { "[{inside}]" } else { "({inside})" }
      if times == 2 { "{group} twice" } else { "{group} {times} times" }
    }
  }
}

// A phrase's `actions` are the positions, in the order of work, of those that it stands for.
pub type Part = heading | phrase(actions: Span) | plain | warning

pub fn Line.parts(self) -> List<(Part, Text)> {
  var parts: List<(Part, Text)> = [(:heading, @heading)], start = 0
  for index, phrase in @phrases {
    end = start + phrase.action_count()
    parts.push((:plain, if index == 0 { " " } else { ", " }))
    parts.push((:phrase(Span { start, end }), phrase_text(phrase)))
    start = end
  }

  if @phrases.is_empty() { parts.push((:plain, " no stitches")) }
  parts.push((:plain, ". {@count}"))
  if @warning is some(warning) { parts.push((:warning, " {warning}")) }
  parts
}

pub fn Line.text(self) -> Text { @parts().map(((_, text)) => text).join("") }

pub fn cast_on(chart: Chart) -> Text {
  stitches = chart.cast_on().with_noun("stitch", "stitches")
  if chart.knitting == :round {
    "Cast on {stitches}, and join to work in the round."
  } else {
    "Cast on {stitches}, and work flat."
  }
}

// Returns the whole pattern, as it's exported.
pub fn document(chart: Chart) -> Text {
  var text = ""
  flagged = chart.flagged_rows()
  if not flagged.is_empty() {
    numbers = flagged.map(row => "{row + 1}").join(", ")
    rows = if flagged.size == 1 { "row" } else { "rows" }
    text.add("!! The counts don't add up in {rows} {numbers}.\n\n")
  }

  text.add("{cast_on(chart)}\n\n")
  var used = Set<Action>()
  for row in 0..chart.rows.size {
    text.add("{line(chart, row).text()}\n")
    used.extend(chart.actions(row))
  }

  text.add("\nWork what's in brackets as many times in all as it says.\n")
  text.add("The count after each row is what's on the needle when it's done.\n")
  for action in Action.all.filter(action => used.has(action)) {
    text.add("{action.abbreviation()}: {action.meaning}\n")
  }

  text
}
