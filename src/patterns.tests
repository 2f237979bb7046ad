// Reads an exported pattern as a knitter would, for tests.

// Returns the pattern with each "same as row 1" replaced by the stitches in that row's line, which
// has to be an earlier one that's written out.
pub fn in_full(pattern: Str) -> Text {
  var written = Map<Text, Text>(), text = ""
  for line in pattern.lines() {
    if not (line.starts_with("Row ") or line.starts_with("Rnd ")) {
      text.add("{line}\n")
      continue
    }

    (heading, some(rest)) = line.cut_text(": ") else panic("no heading in {line}")
    (words, some(ending)) = rest.cut('.') else panic("no count in {line}")
    name = words.strip_prefix("same as ")
    own = heading.cut_text(" (").0.lower_ascii()
    if name is none { written[own] = words }
    stitches = written.get(name else own) else panic("{own} refers to no row that's written out")
    text.add("{heading}: {stitches}.{ending}\n")
  }

  text
}
