// Charts for tests, written with the stitches' keys.
import random
import ./charts { Chart, Knitting }
import ./rows { Row, Span }
import ./stitches { Stitch }

pub fn typed(keys: Str) -> List<Stitch> {
  keys.char_list().map(key => Stitch.from_key(key) else panic("no stitch has the key {key}"))
}

// Round brackets stand for a box, as in "k(o/)k".
fn row_of(keys: Str) -> Row {
  stitches = typed(keys.replace("(", "").replace(")", ""))
  start = keys.find('(') else return Row { stitches }
  Row { stitches, box: Span { start, end: (keys.find(')') else panic("an open box")) - 1 } }
}

// The rows go from the bottom up, and each from right to left.
pub fn chart_of(rows: [Str], knitting: Knitting = :flat) -> Chart {
  Chart { knitting, rows: rows.map(keys => Frozen.of(row_of(keys))) }
}

// Returns a chart of any stitches that's large enough to scroll. Most of its rows add up, as a real
// one's do, so that a lineage goes a long way down.
pub fn random_chart(seed: u64, most_rows: Int, most_loops: Int) -> Chart {
  var rng = random.new(seed), rows = List<Frozen<Row>>()
  var loops = rng.below(most_loops + 1)
  for _ in 0..=rng.below(most_rows) {
    if loops > most_loops or rng.below(6) == 0 { loops = rng.below(most_loops + 1) }
    var row = List<Stitch>()
    while loops > 0 {
      stitch = if rng.below(2) == 0 { :knit } else { Stitch.all[rng.below(Stitch.all.size)] }
      if stitch.uses > loops { continue }
      row.push(stitch)
      loops -= stitch.uses
    }

    loops = row.sum(stitch => Int(stitch.leaves))
    rows.push(Frozen.of(Row { stitches: row }))
  }

  Chart { knitting: Knitting.all[rng.below(Knitting.all.size)], rows }
}
