// Follows a stitch's loops down the chart.
//
// The loops between two rows are numbered from the chart's right edge. Loops never cross, so what a
// run of stitches grew from is always a run in the row below.
import ./actions { Side }
import ./charts { Chart }
import ./rows { Span }
import ./stitches { Stitch, loops_left, loops_used, total_leaves, total_uses }

spec fn used_before(row: [Stitch], at: Int) -> Int {
  require 0 <= at <= row.size

  total_uses(row[..at])
}

spec fn left_before(row: [Stitch], at: Int) -> Int {
  require 0 <= at <= row.size

  total_leaves(row[..at])
}

// Whether the stitch at `at` leaves any of the loops from `start` to `end`.
spec fn leaves_any(row: [Stitch], at: Int, start: Int, end: Int) -> Bool {
  require 0 <= at < row.size

  max(left_before(row, at), start) < min(left_before(row, at + 1), end)
}

// Whether the stitch at `child` takes a loop that the one at `parent`, in the row below, leaves.
// The right side counts loops from the right edge, and the wrong side from the left.
spec fn takes_from(above: [Stitch], below: [Stitch], side: Side, child: Int, parent: Int) -> Bool {
  require 0 <= child < above.size and 0 <= parent < below.size

  first = if side == :right {
    0
  } else {
    left_before(below, below.size) - used_before(above, above.size)
  }

  leaves_any(
    below,
    parent,
    first + used_before(above, child),
    first + used_before(above, child + 1),
  )
}

// Whether `sources` has just the stitches of the row below that `cells` take loops from.
spec fn are_parents(
  above: [Stitch],
  below: [Stitch],
  side: Side,
  cells: Span,
  sources: Span,
) -> Bool {
  0 <= cells.start <= cells.end <= above.size
    and 0 <= sources.start <= sources.end <= below.size
    and every parent in 0..below.size {
      if below[parent] != :no_stitch {
        sources.has(parent)
          == any child in cells.start..cells.end { takes_from(above, below, side, child, parent) }
      }
    }
}

// Returns, for each row up to this one, the cells that the stitch grew from. Its own row has just
// the stitch. A cell with no stitch may lie inside a span, and isn't part of the lineage.
pub fn trace_back(chart: Chart, row: Size, column: Size) -> List<Span> {
  require row < chart.rows.size and column < chart.rows[row].stitches.size
  claim result.size == row + 1 and result[row] == Span { start: column, end: column + 1 }
  claim every above in 1..row + 1 {
    are_parents(
      chart.rows[above].stitches,
      chart.rows[above - 1].stitches,
      chart.side(above),
      result[above],
      result[above - 1],
    )
  }

  var spans = List.filled(row + 1, Span { start: column, end: column + 1 })
  for above in reverse 1..row + 1 {
    spans[above - 1] = parents(
      chart.rows[above].stitches,
      chart.rows[above - 1].stitches,
      chart.side(above),
      spans[above],
    )
  }

  spans
}

// Returns the cells of the row below whose loops these cells take.
fn parents(above: [Stitch], below: [Stitch], side: Side, cells: Span) -> Span {
  require 0 <= cells.start <= cells.end <= above.size
  claim are_parents(above, below, side, cells, result)

  // The wrong side takes its first loop from the left edge. If the counts differ, it's at the right
  // edge that loops are missing or left over.
  first = if side == :wrong { loops_left(below) - loops_used(above) } else { 0 }
  loops = Span {
    start: first + loops_used(above[..cells.start]),
    end: first + loops_used(above[..cells.end]),
  }

  prove every parent in 0..below.size {
    leaves_any(below, parent, loops.start, loops.end)
      == any child in cells.start..cells.end { takes_from(above, below, side, child, parent) }
  } by {
    run_takes_from(above, below, side, first, cells.start, cells.end, parent)
  }

  makers(below, loops)
}

// A run of stitches takes the loops that its stitches do, and no others.
proof fn run_takes_from(
  above: [Stitch],
  below: [Stitch],
  side: Side,
  first: Int,
  start: Int,
  end: Int,
  parent: Int,
) {
  require 0 <= start <= end <= above.size and 0 <= parent < below.size
  require first
    == if side == :right {
      0
    } else {
      left_before(below, below.size) - used_before(above, above.size)
    }

  decreases end - start
  claim leaves_any(
    below,
    parent,
    first + used_before(above, start),
    first + used_before(above, end),
  ) == any child in start..end { takes_from(above, below, side, child, parent) }

  if start < end {
    run_takes_from(above, below, side, first, start, end - 1, parent)
  }
}

// Returns the cells that leave these loops.
fn makers(row: [Stitch], loops: Span) -> Span {
  claim 0 <= result.start <= result.end <= row.size
  claim every at in 0..row.size {
    if row[at] != :no_stitch {
      result.has(at) == leaves_any(row, at, loops.start, loops.end)
    }
  }

  var cells = Span { start: 0, end: 0 }, first_loop = 0
  for at, stitch in row {
    invariant first_loop == left_before(row, at) and 0 <= cells.start <= cells.end <= at
    invariant if cells.end > 0 { loops.start < loops.end and loops.start < first_loop }
    invariant if cells.end > 0 and first_loop < loops.end {
      every done in cells.end..at { row[done] == :no_stitch }
    }

    // The span is right for the stitches so far. The lines above say why it can grow with no gap.
    invariant every done in 0..at {
      if row[done] != :no_stitch {
        cells.has(done) == leaves_any(row, done, loops.start, loops.end)
      }
    }

    if max(first_loop, loops.start) < min(first_loop + stitch.leaves, loops.end) {
      cells = Span { start: if cells.end == 0 { at } else { cells.start }, end: at + 1 }
    }

    first_loop += stitch.leaves
  }

  cells
}
