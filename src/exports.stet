// The whole pattern as it's exported, with its warning, its references and its glossary.
import ./actions { Action }
import ./charts { Chart, needs_flag }
import ./instructions { Line, cast_on, framed, line }
import ./references
import ./sections

pub fn document(chart: Chart) -> Text {
  claim result.starts_with(flags_warning(chart) + cast_on(chart) + "\n\n" + all_rows(chart))

  "{flags_warning(chart)}{cast_on(chart)}\n\n{all_rows(chart)}\n{glossary(chart)}"
}

fn flags_warning(chart: Chart) -> Text {
  claim if any row in 0..chart.rows.size { needs_flag(chart, row) } {
    result.starts_with("!! The counts don't add up in ")
  } else {
    result == ""
  }

  flagged = chart.flagged_rows()
  if flagged.is_empty() { return "" }
  numbers = flagged.map(row => "{row + 1}").join(", ")
  rows = if flagged.size == 1 { "row" } else { "rows" }
  "!! The counts don't add up in {rows} {numbers}.\n\n"
}

fn all_rows(chart: Chart) -> Text {
  // Each row is written once, in order.
  claim result == range_list(0, chart.rows.size)
    .flat_map(row => exported(chart, row, references.targets(chart)[row]).bytes + "\n")

  var text = ""
  for row, target in references.targets(chart) { text.add("{exported(chart, row, target)}\n") }

  text
}

// Returns a row's line in the export. `target` is the row that it refers to.
fn exported(chart: Chart, row: Size, target: Size?) -> Text {
  require row < chart.rows.size

  // A reference replaces only the list of stitches.
  spec own = line(chart, row)
  spec lead = if chart.knitting == :round { "same as rnd " } else { "same as row " }
  claim result == match target {
    none => own.text().bytes
    some(named) => framed(own, lead + signed_decimal(named + 1))
  }

  full = line(chart, row)
  earlier = target else return full.text()
  noun = if chart.knitting == :round { "rnd" } else { "row" }
  full.text_with("same as {noun} {earlier + 1}")
}

spec fn has_same_words(a: Line, b: Line) -> Bool {
  a.phrases == b.phrases and a.from_box == b.from_box
}

// A row that isn't plain refers to the lowest one with the same stitches and the same words for
// them. No row refers to any other.
pub proof fn refers_to_same_words(chart: Chart, row: Size, earlier: Size) {
  require earlier < row < chart.rows.size
  claim if references.targets(chart) returns targets
      and line(chart, row) returns own
      and line(chart, earlier) returns other {
    if not references.is_plain(chart, row)
        and references.charted(chart, earlier) == references.charted(chart, row)
        and has_same_words(own, other) {
      targets[row] is some(lowest) and lowest <= earlier
    } else {
      targets[row] != earlier
    }
  }

  if line(chart, row) returns _ and line(chart, earlier) returns _ {
    sections.fold_alike(chart.sections(row), chart.sections(earlier))
  }
}

fn glossary(chart: Chart) -> Text {
  var used = Set<Action>()
  for row in 0..chart.rows.size { used.extend(chart.actions(row)) }

  var text = "Work what's in brackets as many times in all as it says.\n"
  if chart.rows.any(row => row.effective_box() is not none) {
    text.add(
      "A star (*) begins the repeat. Work from there to the semicolon, again and again, as far as the row says.\n"
    )
    text.add("The repeat is worked at least once, so cast on for one or more.\n")
  }

  text.add("The count after each row is what's on the needle when it's done.\n")
  for action in Action.all.filter(action => used.has(action)) {
    text.add("{action.abbreviation()}: {action.meaning}\n")
  }

  text
}
