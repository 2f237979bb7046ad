import server/scenarios { read_file }
import ./main { play, press, start }
import ./patterns { in_full, read_back }
import ./samples { chart_of, random_boxed_chart, random_chart, random_lace, typed }
import ./stitches { Stitch }

test "the instructions are exported, and a flag goes with them" with scenarios {
  play(() => {
    lace = start("a.lace")
    press(lace, "3k\re\r", "Exported a.txt.")
    expect read_file("a.txt") is some(text) and text.contains("Row 2 (WS): p3. (3 sts)\n")
    press(lace, "/e\r", "Exported a.txt, with 1 row flagged.")
    expect read_file("a.txt") is some(text)
      and text.starts_with("!! The counts don't add up in row 2.")

    // An export isn't a save.
    press(lace, "q", "Unsaved changes")
  })
}

// What each abbreviation charts as on the right side and on the wrong side, by the stitch's key,
// and the loops that it takes and makes. This is from README.md, and not from the program's tables.
table meaning_of(word: Str) -> (Str, Str, Int, Int) {
  "k"       => ("k", "p", 1, 1)
  "p"       => ("p", "k", 1, 1)
  "yo"      => ("o", "o", 0, 1)
  "k2tog"   => ("/", "]", 2, 1)
  "p2tog"   => ("]", "/", 2, 1)
  "ssk"     => ("\\", "[", 2, 1)
  "ssp"     => ("[", "\\", 2, 1)
  "cdd"     => ("a", "", 3, 1)
  "cddp"    => ("", "a", 3, 1)
  "k3tog"   => (">", "", 3, 1)
  "p3tog"   => ("", ">", 3, 1)
  "sssk"    => ("<", "", 3, 1)
  "sssp"    => ("", "<", 3, 1)
  "ktbl"    => ("t", "", 1, 1)
  "ptbl"    => ("", "t", 1, 1)
  "sl wyib" => ("v", "", 1, 1)
  "sl wyif" => ("", "v", 1, 1)
  "m1"      => ("m", "", 0, 1)
  "m1p"     => ("", "m", 0, 1)
  "kyok"    => ("w", "", 1, 3)
  "pyop"    => ("", "w", 1, 3)
  else      => ("", "", 0, 0)
}

fn between(text: Str, before: Str, after: Str) -> Text {
  (_, some(rest)) = text.cut_text(before) else panic("no {before} in {text}")
  rest.cut_text(after).0
}

test "a knitter who has only the export makes the chart, and is warned where it fails" (seed: u64) {
  chart = each(random_chart(seed, 12, 30), random_lace(seed, is_boxed: false))
  pattern = in_full(document(chart))
  is_round = pattern.contains("join to work in the round")
  rows = pattern.lines().filter(text => text.starts_with(if is_round { "Rnd " } else { "Row " }))
  expect is_round == (chart.knitting == :round) and rows.size == chart.rows.size

  var needle = between(pattern, "Cast on ", " ").to_int() else panic("no cast-on")
  var is_wrong = chart.knitting == :flat_from_wrong_side
  var stuck = List<Text>(), words_used = Set<Text>()
  for row, text in rows {
    expect text.contains(" {row + 1}{if is_round { ":" } else { " (" }}")
    expect text.contains("(WS)") == is_wrong and text.contains("(RS)") == not (is_wrong or is_round)

    phrases = between(text, ": ", ".")
    words = if phrases == "no stitches" { List<Text>() } else { read_back(phrases) }
    var made = List<Stitch>(), taken = 0, left = 0
    for word in words {
      (on_right, on_wrong, takes, makes) = meaning_of(word)
      made.append(typed(if is_wrong { on_wrong } else { on_right }))
      taken += takes
      left += makes
    }

    if is_wrong { made.reverse() }
    expect made == chart.rows[row].stitches.filter(stitch => stitch != :no_stitch)
    expect between(text, ". (", " ") == "{left}"
    expect text.contains("!! This row needs {taken} ") == (taken != needle)
    expect text.ends_with("leaves {needle}.") == (taken != needle)

    if taken != needle { stuck.push("{row + 1}") }
    words_used.extend(words)
    needle = left
    is_wrong = not (is_wrong or is_round)
  }

  expect pattern.starts_with("Cast on") == stuck.is_empty()
  if not stuck.is_empty() { expect pattern.lines()[0].ends_with(" {stuck.join(", ")}.") }

  explained = between(pattern, "when it's done.\n", "\n\n").lines().map(text => "{text.cut(':').0}")
  expect Set.of(explained) == words_used
}

test "the cast-on is what row 1 uses, and a chart can begin on the wrong side" {
  expect document(chart_of(["okko", "k/p", "w/"], :flat_from_wrong_side)).starts_with("""
    Cast on 2 stitches, and work flat.

    Row 1 (WS): yo, p2, yo. (4 sts)
    Row 2 (RS): k1, k2tog, p1. (3 sts)
    Row 3 (WS): p2tog, pyop. (4 sts)
    """)
}

test "a flat pattern" {
  expect document(chart_of(["kko/k", "pkk\\o"])) == """
    Cast on 5 stitches, and work flat.

    Row 1 (RS): k2, yo, k2tog, k1. (5 sts)
    Row 2 (WS): yo, ssp, p2, k1. (5 sts)

    Work what's in brackets as many times in all as it says.
    The count after each row is what's on the needle when it's done.
    k: knit
    p: purl
    yo: yarn over
    k2tog: knit 2 together
    ssp: slip 2 knitwise one at a time, return them, purl them together through the back

    """
}

test "a pattern with flagged rows says so at the top, and on each of them" {
  expect document(chart_of(["kk", "kkk", "kkk", ""], :round)).starts_with("""
    !! The counts don't add up in rows 2, 4.

    Cast on 2 stitches, and join to work in the round.

    Rnd 1: k2. (2 sts)
    Rnd 2: k3. (3 sts) !! This row needs 3 loops, but the row below leaves 2.
    Rnd 3: k3. (3 sts)
    Rnd 4: no stitches. (0 sts) !! This row needs 0 loops, but the row below leaves 3.
    """)
}

test "a box that uses no loops isn't written" {
  expect document(chart_of(["k(o)k"])) == document(chart_of(["kok"]))
}

test "an export with a box explains the star, and that the repeat is worked at least once" {
  pattern = document(chart_of(["kk", "(o/)"]))
  expect pattern.contains("A star (*) begins the repeat.") and pattern.contains("at least once")
}

fn loops_taken(words: [Text]) -> Int { words.sum(word => meaning_of(word).2) }

// Follows a boxed row's words with this many loops on the needle, and returns each abbreviation
// that's worked. It returns none if the knitter would miss the place where the box stops.
fn follow_box(text: Str, loops: Int) -> List<Text>? {
  (start, some(rest)) = text.cut_text(" to ") else panic("no repeat in {text}")
  (goal, after) = rest.cut_text(", ")
  stop = match goal {
    "end" => 0
    "last st" => 1
    else => between(goal, "last ", " sts").to_int() else panic("no goal in {text}")
  }

  (before, body) = if start.has('*') {
    (start.cut('*').0, between(start, "*", "; rep from *"))
  } else {
    (start[..start.size - 1], start[start.size - 1..] + "1")
  }

  var words = if before.is_empty() { List<Text>() } else { read_back(before.trim_suffix(", ")) }
  expect loops_taken(read_back(body)) > 0
  loop {
    words.append(read_back(body))
    if loops - loops_taken(words) <= stop { break }
  }

  if loops - loops_taken(words) != stop { return none }
  if after is some(phrases) { words.append(read_back(phrases)) }
  words
}

// Works out a cast-on or a count for this many repeats, as from "4 sts per repeat + 3".
fn loops_for(times: Int, text: Str) -> Int {
  numbers = text.words().filter_map(word => word.to_int())
  is_multiple = text.contains("multiple") or text.contains("per repeat")
  numbers[0] * (if is_multiple { times } else { 1 }) + numbers[1..].sum()
}

// Returns how many rows, from the first on, come out as charted for a knitter who has only the
// export, and casts on for this many repeats.
fn rows_knitted(chart: Chart, times: Int) -> Int {
  pattern = in_full(document(chart))
  var needle = loops_for(times, between(pattern, "Cast on ", ","))
  rows = pattern.lines().filter(text => text.starts_with("Row ") or text.starts_with("Rnd "))
  for row, text in rows {
    phrases = between(text, ": ", ".")
    words = if phrases.contains(" to ") {
      follow_box(phrases, needle) else return row
    } else {
      read_back(phrases)
    }

    is_wrong = text.contains("(WS)")
    var made =
      words.flat_map(word => typed(if is_wrong { meaning_of(word).1 } else { meaning_of(word).0 }))
    if is_wrong { made.reverse() }

    var wanted = copy chart.rows[row].stitches
    if chart.rows[row].box is some(box)
        and wanted[box.start..box.end].any(stitch => stitch.uses > 0) {
      wanted =
        wanted[..box.start].list() + wanted[box.start..box.end].repeat(times) + wanted[box.end..]
    }

    if loops_taken(words) != needle or made != wanted.filter(stitch => stitch != :no_stitch) {
      return row
    }

    needle = words.sum(word => meaning_of(word).3)
    expect loops_for(times, between(text, ". (", ")")) == needle
  }

  rows.size
}

test "a knitter makes the boxed chart at any width, up to the first row that's flagged" (
  seed: u64,
) {
  chart = each(random_boxed_chart(seed, 8, 16), random_lace(seed, is_boxed: true))
  rows =
    document(chart).lines().filter(text => text.starts_with("Row ") or text.starts_with("Rnd "))
  first_flagged = rows.find_where(text => text.contains("!!")) else rows.size
  expect rows_knitted(chart, each(3, 7)) >= first_flagged

  // The flag is never for nothing: that row fails with one repeat, or with two.
  expect min(rows_knitted(chart, 1), rows_knitted(chart, 2)) == first_flagged
}

test "a row that refers back has its own warning, and not the earlier row's" {
  expect document(chart_of(["kkk", "o/", "o/", "k", "o/"], :round)).starts_with("""
    !! The counts don't add up in rows 2, 4, 5.

    Cast on 3 stitches, and join to work in the round.

    Rnd 1: k3. (3 sts)
    Rnd 2: yo, k2tog. (2 sts) !! This row needs 2 loops, but the row below leaves 3.
    Rnd 3: same as rnd 2. (2 sts)
    Rnd 4: k1. (1 st) !! This row needs 1 loop, but the row below leaves 2.
    Rnd 5: same as rnd 2. (2 sts) !! This row needs 2 loops, but the row below leaves 1.
    """)
}

test "a row that refers back has its own side and count" {
  expect document(chart_of(["kkpp", "kkpp"])).contains("Row 2 (WS): same as row 1. (4 sts)\n")
  expect document(chart_of(["p(kk)k", "p(kkk)"], :round)).contains("""
    Rnd 1: p1, k to end. (2 sts per repeat + 2)
    Rnd 2: same as rnd 1. (3 sts per repeat + 1) !! This row's repeat needs 3 loops,
    """)
}

// Shortens a chart's rows as the designer would, by comparing each line with all those before it.
fn shortened_by_hand(chart: Chart) -> List<Text> {
  lines = List.filled_by(chart.rows.size, row => line(chart, row).text())
  words = lines.map(text => between(text, ": ", "."))
  keys = chart.rows.map(row => row.stitches.map(stitch => "{stitch.key}").join("").replace("x", ""))
  List.filled_by(lines.size, row => {
    if keys[row].replace("k", "") == "" or keys[row].replace("p", "") == "" { return lines[row] }
    for earlier in 0..row {
      if keys[earlier] == keys[row] and words[earlier] == words[row] {
        name = "{lines[earlier][..3].lower_ascii()} {earlier + 1}"
        return lines[row].replace(": {words[row]}.", ": same as {name}.")
      }
    }

    lines[row]
  })
}

test "the export shortens just the rows that the designer would" (seed: u64) {
  chart = each(
    random_lace(seed, is_boxed: false),
    random_lace(seed, is_boxed: true),
    random_chart(seed, 20, 3),
    random_boxed_chart(seed, 8, 4),
  )
  expect all_rows(chart) == shortened_by_hand(chart).join("\n") + "\n"
}
