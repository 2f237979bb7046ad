// Charts for tests, written with the stitches' keys.
import ./charts { Chart, Knitting }
import ./stitches { Stitch }

pub fn typed(keys: Str) -> List<Stitch> {
  keys.char_list().map(key => Stitch.from_key(key) else panic("no stitch has the key {key}"))
}

// The rows go from the bottom up, and each from right to left.
pub fn chart_of(rows: [Str], knitting: Knitting = :flat) -> Chart {
  Chart { knitting, rows: rows.map(keys => Frozen.of(typed(keys))) }
}
