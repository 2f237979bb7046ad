// Reads an exported pattern as a knitter would, for tests.

// Returns the pattern with each "same as row 1" replaced by the stitches in that row's line, which
// has to be an earlier one that's written out.
pub fn in_full(pattern: Str) -> Text {
  var written = Map<Text, Text>(), text = ""
  for line in pattern.lines() {
    if not (line.starts_with("Row ") or line.starts_with("Rnd ")) {
      text.add("{line}\n")
      continue
    }

    (heading, some(rest)) = line.cut_text(": ") else panic("no heading in {line}")
    (words, some(ending)) = rest.cut('.') else panic("no count in {line}")
    name = words.strip_prefix("same as ")
    own = heading.cut_text(" (").0.lower_ascii()
    if name is none { written[own] = words }
    stitches = written.get(name else own) else panic("{own} refers to no row that's written out")
    text.add("{heading}: {stitches}.{ending}\n")
  }

  text
}

// Reads instructions as a knitter would, and returns the abbreviation of each action.
pub fn read_back(text: Str) -> List<Text> {
  var open: List<List<Text>> = [[]]
  for item in text.split_text(", ") {
    var rest = item
    while rest.starts_with("(") or rest.starts_with("[") {
      open.push([])
      rest = rest[1..]
    }

    for index, part in rest.split_in(ascii_set(")]")).list() {
      words = if index == 0 {
        read_stitches(part)
      } else {
        group = open.pop() else panic("a bracket closes twice")
        times = if part == " twice" {
          2
        } else {
          part.trim_suffix("times").trim().to_int() else panic("no count")
        }

        group.repeat(times)
      }

      open[open.size - 1].append(words)
    }
  }

  expect open.size == 1
  open[0]
}

fn read_stitches(word: Str) -> List<Text> {
  if word[0] is 'k' | 'p' and word[1..].to_int() is some(count) {
    return List.filled(count, "{word[..1]}")
  }

  ["{word}"]
}
