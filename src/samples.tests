// Charts for tests, written with the stitches' keys.
import random
import ./charts { Chart, Knitting }
import ./rows { Row, Span }
import ./stitches { Stitch }

// These are as a file holds them.
pub const one_knit = `{"knitting":"flat","rows":[["knit"]]}`
pub const one_purl = `{"knitting":"flat","rows":[["purl"]]}`
pub const three_knits = `{"knitting":"flat","rows":[["knit","knit","knit"]]}`

pub fn typed(keys: Str) -> List<Stitch> {
  keys.char_list().map(key => Stitch.from_key(key) else panic("no stitch has the key {key}"))
}

// Round brackets stand for a box, as in "k(o/)k".
fn row_of(keys: Str) -> Row {
  stitches = typed(keys.replace("(", "").replace(")", ""))
  start = keys.find('(') else return Row { stitches }
  Row { stitches, box: Span { start, end: (keys.find(')') else panic("an open box")) - 1 } }
}

// The rows go from the bottom up, and each from right to left.
pub fn chart_of(rows: [Str], knitting: Knitting = :flat) -> Chart {
  Chart { knitting, rows: rows.map(keys => Frozen.of(row_of(keys))) }
}

// Returns any stitches that use this many loops.
fn random_stitches(edit rng: random.Rng, loops: Int) -> List<Stitch> {
  var stitches = List<Stitch>(), unused = loops
  while unused > 0 {
    stitch = if rng.below(2) == 0 { :knit } else { Stitch.all[rng.below(Stitch.all.size)] }
    if stitch.uses > unused { continue }
    stitches.push(stitch)
    unused -= stitch.uses
  }

  stitches
}

// Returns a chart of any stitches that's large enough to scroll. Most of its rows add up, as a real
// one's do, so that a lineage goes a long way down.
pub fn random_chart(seed: u64, most_rows: Int, most_loops: Int) -> Chart {
  var rng = random.new(seed), rows = List<Frozen<Row>>()
  var loops = rng.below(most_loops + 1)
  for _ in 0..=rng.below(most_rows) {
    if loops > most_loops or rng.below(6) == 0 { loops = rng.below(most_loops + 1) }
    row = random_stitches(edit rng, loops)
    loops = row.sum(stitch => Int(stitch.leaves))
    rows.push(Frozen.of(Row { stitches: row }))
  }

  Chart { knitting: Knitting.all[rng.below(Knitting.all.size)], rows }
}

// Returns a chart whose boxes wander from side to side. Most of them add up, but now and then one
// is missing or has been put anywhere, or a row has an extra stitch.
pub fn random_boxed_chart(seed: u64, most_rows: Int, most_loops: Int) -> Chart {
  var rng = random.new(seed), rows = List<Frozen<Row>>()
  var inside = 1 + rng.below(most_loops / 2), outside = rng.below(most_loops / 2)
  for _ in 0..=rng.below(most_rows) {
    first = rng.below(outside + 1)
    before = random_stitches(edit rng, first)
    boxed = match rng.below(5) {
      0 => List.filled(inside, Stitch.knit)
      1 => List.filled(inside, Stitch.purl)
      else => random_stitches(edit rng, inside)
    }

    after = random_stitches(edit rng, outside - first) + typed(["", "", "", "o", "x"][rng.below(5)])
    inside = boxed.sum(stitch => Int(stitch.leaves))
    outside = (before + after).sum(stitch => Int(stitch.leaves))

    stitches = before + boxed + after
    box = Span { start: before.size, end: before.size + boxed.size }
    start = rng.below(stitches.size)
    rows.push(Frozen.of(match rng.below(24) {
      0 => Row { stitches }
      1 => Row { stitches, box: Span { start, end: start + 1 + rng.below(stitches.size - start) } }
      2 => Row {
        stitches: stitches + typed("o"),
        box: Span { start: stitches.size, end: stitches.size + 1 },
      }
      3 => Row { stitches: stitches + typed("k"), box }
      else => Row { stitches, box }
    }))
  }

  Chart { knitting: Knitting.all[rng.below(Knitting.all.size)], rows }
}

// Returns a chart that keeps coming back to a few rows, on either side, with its box and its gaps
// in various places. Each piece uses and leaves two loops, so a row adds up unless it has an extra
// stitch, or its box is wider or missing.
pub fn random_lace(seed: u64, is_boxed: Bool) -> Chart {
  pieces = ["kk", "kk", "kk", "pp", "pp", "kp", "o/", "\\o"]
  var rng = random.new(seed), rows = List<Frozen<Row>>()
  motifs = List.filled_by(3, _ => List.filled_by(3, _ => pieces[rng.below(pieces.size)]))
  for _ in 0..12 {
    has_box = is_boxed and rng.below(24) > 0
    first = rng.below(3)
    last = if rng.below(24) == 0 { 2 } else { first }
    var keys = if rng.below(24) == 0 { "k" } else { "" }
    for at, piece in motifs[rng.below(motifs.size)] {
      if has_box and at == first { keys.add("(") }
      if rng.below(6) == 0 { keys.add("x") }
      keys.add(piece)
      if has_box and at == last { keys.add(")") }
    }

    rows.push(Frozen.of(row_of(keys)))
  }

  Chart { knitting: Knitting.all[rng.below(Knitting.all.size)], rows }
}
