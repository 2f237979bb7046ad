// Finds the rows that come again, which the export writes as "same as row 1".
import ./charts { Chart }
import ./sections { Sections }
import ./stitches { Stitch }

// What a row shares with any that it refers to. The same stitches aren't enough: on the other side,
// or with another box, they usually need other words.
data Likeness { stitches: List<Stitch>, written: Sections }

pub spec fn charted(chart: Chart, row: Int) -> [Stitch] {
  require 0 <= row < chart.rows.size

  chart.rows[row].stitches.filter(stitch => stitch != :no_stitch)
}

// A row with no stitches is plain too.
pub spec fn is_plain(chart: Chart, row: Int) -> Bool {
  require 0 <= row < chart.rows.size

  (every stitch in charted(chart, row) { stitch == :knit })
    or every stitch in charted(chart, row) { stitch == :purl }
}

// Returns none for a row that's always written out.
fn likeness(chart: Chart, row: Size) -> Likeness? {
  require row < chart.rows.size
  claim (result is none) == is_plain(chart, row)
  claim if result is some(key) {
    key.stitches == charted(chart, row) and key.written == chart.sections(row).as_written()
  }

  stitches = chart.rows[row].stitches.filter(stitch => stitch != :no_stitch)
  if stitches.all(stitch => stitch == :knit) or stitches.all(stitch => stitch == :purl) {
    return none
  }

  Likeness { stitches, written: chart.sections(row).as_written() }
}

spec fn is_lowest_like(chart: Chart, row: Int, target: Size?) -> Bool {
  require 0 <= row < chart.rows.size

  if likeness(chart, row) is none { return target is none }
  (if target is some(earlier) {
    earlier < row and likeness(chart, earlier) == likeness(chart, row)
  }) and every lower in 0..(target else row) { likeness(chart, lower) != likeness(chart, row) }
}

// Returns the row that each row refers to, or none if it's written out.
pub fn targets(chart: Chart) -> List<Size?> {
  claim result.size == chart.rows.size
  claim every row, target in result {
    likeness(chart, row) returns _ and is_lowest_like(chart, row, target)
  }

  // A reference leads to an earlier row that's written out.
  claim every row, target in result {
    if target is some(earlier) { earlier < row and result[earlier] is none }
  }

  var lowest = Map<Likeness, Size>(), found = List<Size?>()
  for row in 0..chart.rows.size {
    invariant every at, target in found {
      likeness(chart, at) returns _ and is_lowest_like(chart, at, target)
    }

    invariant every key, at in lowest {
      at < row and likeness(chart, at) == key and found[at] is none
    }

    invariant every at in 0..row {
      if likeness(chart, at) is some(key) { lowest.has(key) }
    }

    first = if likeness(chart, row) is some(key) { lowest.get_or_insert(key, row) } else { row }
    found.push(if first < row { first } else { none })
  }

  found
}
