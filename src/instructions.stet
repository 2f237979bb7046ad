// The words for one row, and for the cast-on. The screen and the export both use them.
import ./charts { Chart, is_wrong_side, left_by, left_by_box, needs_flag, used_by, used_by_box }
import ./folding { Phrase }
import ./repeats { is_counted }
import ./rows { Row, Span }
import ./sections { FromBox }
import ./stitches { loops_left, loops_used }

// One row's instructions. If it has a box, `phrases` are those that come before that.
pub data Line {
  heading: Text,
  phrases: List<Phrase>,
  from_box: FromBox?,
  count: Text,
  warning: Text?,
}

spec fn counted(number: Int, one: Str, many: Str) -> [u8] {
  decimal_with_commas(number) + " " + if number == 1 { one } else { many }
}

spec fn added(sign: Str, number: Int) -> [u8] {
  if number == 0 { [] } else { sign + decimal_with_commas(number) }
}

pub fn line(chart: Chart, row: Size) -> Line {
  require row < chart.rows.size
  claim (result.warning is none) == (chart.mismatch(row) is none)
  claim if needs_flag(chart, row) {
    result.warning is some(warning)
      and warning
        == if used_by(chart, row) != left_by(chart, row - 1) {
          "!! This row needs "
            + counted(used_by(chart, row), "loop", "loops")
            + ", but the row below leaves "
            + decimal_with_commas(left_by(chart, row - 1))
            + "."
        } else {
          "!! This row's repeat needs "
            + counted(used_by_box(chart, row), "loop", "loops")
            + ", but the repeat below leaves "
            + decimal_with_commas(left_by_box(chart, row - 1))
            + "."
        }
  }

  // The heading names the side that the row is written for.
  claim result.heading
    == if chart.knitting == :round {
      "Rnd " + signed_decimal(row + 1) + ":"
    } else {
      "Row " + signed_decimal(row + 1) + if is_wrong_side(chart, row) { " (WS):" } else { " (RS):" }
    }

  spec rest = left_by(chart, row) - left_by_box(chart, row)
  claim result.count
    == if used_by_box(chart, row) == 0 {
      "(" + counted(left_by(chart, row), "st", "sts") + ")"
    } else {
      "(" + counted(left_by_box(chart, row), "st", "sts") + " per repeat" + added(" + ", rest) + ")"
    }

  // What's written is the row as the hands work it.
  claim sections.stands_for(result.phrases, result.from_box, chart.sections(row))
  claim if used_by_box(chart, row) == 0 {
    result.from_box is none and folding.unfolds_to(result.phrases, chart.actions(row))
  }

  side = if chart.side(row) == :right { "RS" } else { "WS" }
  (phrases, from_box) = chart.sections(row).folded()
  Line {
    heading: if chart.knitting == :round { "Rnd {row + 1}:" } else { "Row {row + 1} ({side}):" },
    phrases,
    from_box,
    count: count_text(chart.rows[row]),
    warning: chart.mismatch(row).map(mismatch => "!! " + mismatch.explanation("This row")),
  }
}

fn count_text(row: Row) -> Text {
  total = loops_left(row.stitches)
  if row.effective_box() is none { return "({total.with_noun("st", "sts")})" }
  inside = loops_left(row.effective_box_stitches())
  "({inside.with_noun("st", "sts")} per repeat{addition("+", total - inside)})"
}

fn addition(sign: Str, number: Int) -> Text {
  if number == 0 { "" } else { " {sign} {number.with_commas()}" }
}

// A phrase's words name each of its actions in order, and give the number of each repeat.
spec fn worded(phrase: Phrase) -> [u8] {
  match phrase {
    :once(:k) => "k1"
    :once(:p) => "p1"
    :once(action) => action.abbreviation().bytes
    :repeat([:once(:k)], times) => "k" + signed_decimal(times)
    :repeat([:once(:p)], times) => "p" + signed_decimal(times)
    :repeat(body, times) => {
      inside = body.map(inner => worded(inner)).join(", ")
      (if inside.contains("(") { "[" + inside + "]" } else { "(" + inside + ")" })
        + if times == 2 { " twice".bytes } else { " " + signed_decimal(times) + " times" }
    }
  }
}

// A repeat has round brackets, or square ones if there are round ones inside it.
pub fn phrase_text(phrase: Phrase) -> Text {
  claim result == worded(phrase)

  match phrase {
    :once(action) if is_counted(action) => "{action.abbreviation()}1"
    :once(action) => action.abbreviation()
    :repeat([:once(action)], times) if is_counted(action) => "{action.abbreviation()}{times}"
    :repeat(body, times) => {
      inside = body.map(phrase_text).join(", ")
      group = if inside.contains("(") { "[{inside}]" } else { "({inside})" }
      if times == 2 { "{group} twice" } else { "{group} {times} times" }
    }
  }
}

// A phrase's `actions` are the positions, in the order of work, of those that it stands for.
pub type Part = heading | phrase(actions: Span) | plain | warning

spec fn listed(items: [Text]) -> [u8] {
  last = items.last() else return []
  if items.size == 1 { last.bytes } else { listed(items[..items.size - 1]) + ", " + last }
}

pub spec fn spelled(parts: [(Part, Text)]) -> [u8] { parts.flat_map(part => part.1.bytes) }

// A box's words say what's worked, how many loops remain when it stops, and what comes then.
spec fn worded_from_box(from_box: FromBox) -> [u8] {
  body = match from_box.body {
    :starred(phrases) => "*" + listed(phrases.map(phrase_text)) + "; rep from *"
    :run(action, _) => action.abbreviation().bytes
  }

  goal = match from_box.loops_after {
    0 => " to end".bytes
    1 => " to last st".bytes
    else => " to last " + decimal_with_commas(from_box.loops_after) + " sts"
  }

  body
    + goal
    + if from_box.after.is_empty() {
      "".bytes
    } else {
      ", " + listed(from_box.after.map(phrase_text))
    }
}

// A row's stitches come between its heading and its count, and any warning comes last.
pub spec fn framed(row: Line, stitches: [u8]) -> [u8] {
  row.heading + " " + stitches + ". " + row.count + match row.warning {
    some(warning) => " " + warning.bytes
    none => []
  }
}

pub fn Line.parts(self) -> List<(Part, Text)> {
  spec first = listed(@phrases.map(phrase_text))
  spec stitches = match @from_box {
    some(from_box) =>
      (if @phrases.is_empty() { "".bytes } else { first + ", " }) + worded_from_box(from_box)
    none => if @phrases.is_empty() { "no stitches".bytes } else { first }
  }

  // The parts spell the whole row, and only a warning is marked as one.
  claim spelled(result) == framed(self, stitches)
  claim result.any(part => part.0 == :warning) == (@warning is not none)

  var parts = phrase_parts(@phrases, 0)
  if @from_box is some(from_box) {
    if not @phrases.is_empty() { parts.push((:plain, ", ")) }
    parts.append(from_box_parts(from_box, @phrases.sum(phrase => phrase.action_count())))
  } else if @phrases.is_empty() {
    parts.push((:plain, "no stitches"))
  }

  @parts_around(parts)
}

fn Line.parts_around(self, take stitches: List<(Part, Text)>) -> List<(Part, Text)> {
  var parts: List<(Part, Text)> = [(:heading, @heading), (:plain, " ")]
  parts.append(stitches)
  parts.push((:plain, ". {@count}"))
  if @warning is some(warning) { parts.push((:warning, " {warning}")) }
  parts
}

// `done` is how many of the row's actions come before these.
fn phrase_parts(phrases: [Phrase], done: Int) -> List<(Part, Text)> {
  claim spelled(result) == listed(phrases.map(phrase_text))
  claim not result.any(part => part.0 == :warning)

  var parts = List<(Part, Text)>(), start = done
  for index, phrase in phrases {
    end = start + phrase.action_count()
    if index > 0 { parts.push((:plain, ", ")) }
    parts.push((:phrase(Span { start, end }), phrase_text(phrase)))
    start = end
  }

  parts
}

fn from_box_parts(from_box: FromBox, done: Int) -> List<(Part, Text)> {
  claim spelled(result) == worded_from_box(from_box)
  claim not result.any(part => part.0 == :warning)

  goal = match from_box.loops_after {
    0 => "to end"
    1 => "to last st"
    else => "to last {from_box.loops_after.with_commas()} sts"
  }

  var parts = List<(Part, Text)>(), end = done
  match from_box.body {
    :starred(phrases) => {
      end += phrases.sum(phrase => phrase.action_count())
      parts.push((:plain, "*"))
      parts.append(phrase_parts(phrases, done))
      parts.push((:plain, "; rep from * {goal}"))
    }
    :run(action, length) => {
      end += length
      parts.push((:phrase(Span { start: done, end }), "{action.abbreviation()} {goal}"))
    }
  }

  if not from_box.after.is_empty() { parts.push((:plain, ", ")) }
  parts + phrase_parts(from_box.after, end)
}

pub fn Line.text(self) -> Text {
  claim result == spelled(@parts())

  joined(@parts())
}

// Returns the row with other words in place of its stitches.
pub fn Line.text_with(self, words: Str) -> Text {
  claim result == framed(self, words.bytes)

  joined(@parts_around([(:plain, words)]))
}

fn joined(parts: [(Part, Text)]) -> Text {
  claim result == spelled(parts)

  var text = ""
  for (_, words) in parts { text.add(words) }
  text
}

pub fn cast_on(chart: Chart) -> Text {
  spec rest = used_by(chart, 0) - used_by_box(chart, 0)
  spec number = if used_by_box(chart, 0) == 0 {
    counted(used_by(chart, 0), "stitch", "stitches")
  } else {
    "a multiple of " + counted(used_by_box(chart, 0), "stitch", "stitches") + added(" plus ", rest)
  }

  // A knitter who casts on this many has just the loops that her hands take in row 1.
  claim result
    == "Cast on "
      + number
      + if chart.knitting == :round {
        ", and join to work in the round."
      } else {
        ", and work flat."
      }

  total = chart.cast_on()
  inside = loops_used(chart.rows[0].effective_box_stitches())
  stitches = if inside == 0 {
    total.with_noun("stitch", "stitches")
  } else {
    "a multiple of {inside.with_noun("stitch", "stitches")}{addition("plus", total - inside)}"
  }

  if chart.knitting == :round {
    "Cast on {stitches}, and join to work in the round."
  } else {
    "Cast on {stitches}, and work flat."
  }
}
