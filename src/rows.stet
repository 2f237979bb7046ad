// One row of a chart, and the box around its pattern repeat.
import ./stitches { Stitch, loops_used, total_leaves, total_uses }

// Cells of a row, or loops on a needle, from `start` up to but not including `end`.
pub data Span { start: Int, end: Int }

pub fn Span.has(self, at: Int) -> Bool { @start <= at < @end }

// The stitches go from right to left, as a chart is read.
pub data Row { stitches: List<Stitch>, box: Span? = none } where fits(box, stitches.size)

// A box has at least one cell, and none past the end of its row.
pub fn fits(box: Span?, cells: Size) -> Bool {
  span = box else return true
  0 <= span.start < span.end <= cells
}

pub fn Row.is_boxed(self, column: Int) -> Bool { @box is some(box) and box.has(column) }

// Returns the box, if it counts as one for flags and words. One that uses no loops doesn't, since
// no cast-on could say how often it's worked.
pub fn Row.effective_box(self) -> Span? {
  box = try @box
  if loops_used(@stitches[box.start..box.end]) > 0 { box } else { none }
}

pub fn Row.effective_box_stitches(self) -> [Stitch] {
  box = @effective_box() else return []
  @stitches[box.start..box.end]
}

// Replaces the cells from `start` to `end`. As many as there are new stitches are overwritten, and
// the rest are inserted or erased after those.
pub fn Row.spliced(self, start: Size, end: Size, stitches: [Stitch]) -> Row {
  require start <= end <= @stitches.size

  Row {
    stitches: @stitches[..start].list() + stitches + @stitches[end..],
    box: shifted(@box, min(start + stitches.size, end), stitches.size - (end - start)),
  }
}

// Returns where a box is once `growth` cells are inserted at a column, or erased if that's
// negative. What's inserted at either edge is outside.
fn shifted(box: Span?, column: Int, growth: Int) -> Span? {
  was = try box
  start = if column <= was.start { max(was.start + growth, column) } else { was.start }
  end = if column < was.end { max(was.end + growth, column) } else { was.end }
  if start < end { Span { start, end } } else { none }
}

// Returns a row that knits every loop of this one, boxed above its effective box.
pub fn Row.plain_above(self) -> Row {
  claim total_uses(result.stitches) == total_leaves(@stitches)
  claim match @effective_box() {
    none => result.box is none
    some(below) => result.box is some(above)
      and total_uses(result.stitches[above.start..above.end])
        == total_leaves(@stitches[below.start..below.end])
  }

  spec span = @effective_box() else Span { start: 0, end: 0 }
  proof knits_every_loop(@stitches[span.start..span.end])
  Row {
    stitches: plain(@stitches),
    box: @effective_box().map(box => Span {
      start: plain(@stitches[..box.start]).size,
      end: plain(@stitches[..box.end]).size,
    }),
  }
}

// A knit for each loop, and a gap above each gap.
spec fn knitted(below: [Stitch]) -> [Stitch] {
  below.flat_map(stitch => if stitch == :no_stitch {
    [stitch]
  } else {
    [Stitch.knit].repeat(stitch.leaves)
  })
}

proof fn knits_every_loop(below: [Stitch]) {
  claim total_uses(knitted(below)) == total_leaves(below)

  if below.size > 0 { knits_every_loop(below[..below.size - 1]) }
}

fn plain(below: [Stitch]) -> List<Stitch> {
  claim result == knitted(below)

  below.flat_map(stitch => {
    if stitch == :no_stitch { [stitch] } else { List.filled(stitch.leaves, Stitch.knit) }
  })
}
