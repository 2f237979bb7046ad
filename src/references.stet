// Finds the rows that come again, which the export writes as "same as row 1".
import ./charts { Chart }
import ./sections { Sections }
import ./stitches { Stitch }

// What a row shares with any that it refers to. The same stitches aren't enough: on the other side,
// or with another box, they usually need other words.
data Likeness { stitches: List<Stitch>, written: Sections }

// Returns none for a row that's always written out.
fn likeness(chart: Chart, row: Size) -> Likeness? {
  require row < chart.rows.size

  stitches = chart.rows[row].stitches.filter(stitch => stitch != :no_stitch)
  if stitches.all(stitch => stitch == :knit) or stitches.all(stitch => stitch == :purl) {
    return none
  }

  Likeness { stitches, written: chart.sections(row).as_written() }
}

// Returns the row that each row refers to, or none if it's written out.
pub fn targets(chart: Chart) -> List<Size?> {
  var lowest = Map<Likeness, Size>(), found = List<Size?>()
  for row in 0..chart.rows.size {
    first = if likeness(chart, row) is some(key) { lowest.get_or_insert(key, row) } else { row }
    found.push(if first < row { first } else { none })
  }

  found
}
