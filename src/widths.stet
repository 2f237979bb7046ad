// Proves that the words for a chart with no flags serve every width. Nothing here is built.
import ./actions { Action, Side, total_takes, worked }
import ./charts { Chart, is_split, left_by, left_by_box, needs_flag, used_by, used_by_box }
import ./exports
import ./folding { Phrase, unfolded_all }
import ./instructions
import ./references
import ./sections { FromBox, Sections, stands_for }
import ./stitches { Stitch, total_leaves, total_uses }

// A row's stitches, with its box worked this many times.
spec fn widened(chart: Chart, row: Int, times: Int) -> [Stitch] {
  require 0 <= row < chart.rows.size and times >= 1

  cells = chart.rows[row].stitches
  box = chart.rows[row].box else return cells
  if used_by_box(chart, row) == 0 { return cells }
  cells[..box.start] + cells[box.start..box.end].repeat(times) + cells[box.end..]
}

// The loops on the needle as a row begins: the cast-on, or what the row below has left.
spec fn on_needle(chart: Chart, row: Int, times: Int) -> Int {
  require 0 <= row < chart.rows.size and times >= 1

  if row == 0 {
    times * used_by_box(chart, 0) + (used_by(chart, 0) - used_by_box(chart, 0))
  } else {
    total_leaves(widened(chart, row - 1, times))
  }
}

spec fn one_pass(from_box: FromBox) -> [Action] {
  match from_box.body {
    :starred(phrases) => unfolded_all(phrases)
    :run(action, _) => [action]
  }
}

// What a knitter does who has only a row's words, and this many loops on her needle. She works the
// box for as long as that leaves the loops that the words name.
spec fn followed(phrases: [Phrase], from_box: FromBox?, loops: Int) -> [Action] {
  first = unfolded_all(phrases)
  rest = from_box else return first
  room = loops - total_takes(first) - rest.loops_after
  if room < 0 or total_takes(one_pass(rest)) <= 0 { return [] }
  first + one_pass(rest).repeat(room / total_takes(one_pass(rest))) + unfolded_all(rest.after)
}

// Whatever width is cast on, the words of a row with no flag knit that row with its box worked that
// many times, and use up just the loops on the needle.
pub proof fn knits_at_any_width(chart: Chart, row: Size, times: Int) {
  require row < chart.rows.size and times >= 1 and not needs_flag(chart, row)

  spec wanted = worked(widened(chart, row, times), chart.side(row))
  claim if instructions.line(chart, row) returns words {
    followed(words.phrases, words.from_box, on_needle(chart, row, times)) == wanted
  }

  claim total_takes(wanted) == on_needle(chart, row, times)

  widened_counts(chart, row, times)
  if row > 0 { widened_counts(chart, row - 1, times) }
  worked_takes(widened(chart, row, times), chart.side(row))
  if instructions.line(chart, row) returns words {
    widened_sections(chart, row, chart.sections(row), times)
    follows_sections(chart.sections(row), words.phrases, words.from_box, times)
  }
}

// So do the words that she finds by following "same as row 1", whichever side that row is on.
pub proof fn reference_knits_at_any_width(chart: Chart, row: Size, times: Int) {
  require row < chart.rows.size and times >= 1 and not needs_flag(chart, row)
  claim if references.targets(chart)[row] is some(earlier)
      and instructions.line(chart, row) returns _
      and instructions.line(chart, earlier) returns words {
    followed(words.phrases, words.from_box, on_needle(chart, row, times))
      == worked(widened(chart, row, times), chart.side(row))
  }

  knits_at_any_width(chart, row, times)
  if references.targets(chart) returns found and found[row] is some(earlier) {
    exports.refers_to_same_words(chart, row, earlier)
  }
}

// No flag is for nothing: the row would go wrong with its box worked once, or twice.
pub proof fn fails_at_some_width(chart: Chart, row: Size) {
  require row < chart.rows.size and needs_flag(chart, row)
  claim total_uses(widened(chart, row, 1)) != on_needle(chart, row, 1)
    or total_uses(widened(chart, row, 2)) != on_needle(chart, row, 2)

  // If the totals agree, working the box again adds more to one row than to the other.
  widened_counts(chart, row, 2)
  widened_counts(chart, row - 1, 2)  // This gives the loops on the needle.
}

proof fn widened_counts(chart: Chart, row: Size, times: Int) {
  require row < chart.rows.size and times >= 1
  claim total_uses(widened(chart, row, times))
    == used_by(chart, row) + (times - 1) * used_by_box(chart, row)
  claim total_leaves(widened(chart, row, times))
    == left_by(chart, row) + (times - 1) * left_by_box(chart, row)

  if chart.rows[row].box is some(box) {
    cells = chart.rows[row].stitches
    prove cells == cells[..box.start] + cells[box.start..box.end] + cells[box.end..]
    sum_repeated(cells[box.start..box.end], times, stitch => Int(stitch.uses))
    sum_repeated(cells[box.start..box.end], times, stitch => Int(stitch.leaves))
  }
}

// The hands work a widened row as they do its sections, with the middle one repeated.
proof fn widened_sections(chart: Chart, row: Size, parts: Sections, times: Int) {
  require row < chart.rows.size and times >= 1 and is_split(chart, row, parts)
  claim worked(widened(chart, row, times), chart.side(row))
    == parts.before + parts.inside.repeat(times) + parts.after
  claim total_takes(parts.inside) > 0 or (parts.inside.is_empty() and parts.after.is_empty())

  if chart.rows[row].box is some(box) {
    cells = chart.rows[row].stitches
    inside = cells[box.start..box.end]
    worked_takes(inside, chart.side(row))
    worked_repeated(inside, chart.side(row), times)
    worked_joined(cells[..box.start] + inside.repeat(times), cells[box.end..], chart.side(row))
  }
}

proof fn follows_sections(parts: Sections, phrases: [Phrase], from_box: FromBox?, times: Int) {
  require times >= 1 and stands_for(phrases, from_box, parts)
  require total_takes(parts.inside) > 0 or (parts.inside.is_empty() and parts.after.is_empty())

  spec wanted = parts.before + parts.inside.repeat(times) + parts.after
  claim followed(phrases, from_box, total_takes(wanted)) == wanted

  if from_box is some(rest) {
    match rest.body {
      :starred(_) => follows_box(phrases, rest, times)
      :run(action, _) => {
        first = parts.before.size - unfolded_all(phrases).size
        last = parts.after.size - unfolded_all(rest.after).size
        passes = first + parts.inside.size * times + last
        prove parts.before == unfolded_all(phrases) + [action].repeat(first)
        prove parts.after == [action].repeat(last) + unfolded_all(rest.after)
        run_repeated(parts.inside, action, times)
        prove [action].repeat(first)
            + [action].repeat(parts.inside.size * times)
            + [action].repeat(last)
          == [action].repeat(passes)
        follows_box(phrases, rest, passes)
      }
    }
  }
}

// With loops for a whole number of passes, the knitter makes that many.
proof fn follows_box(phrases: [Phrase], from_box: FromBox, passes: Int) {
  require passes >= 0 and total_takes(one_pass(from_box)) > 0
  require from_box.loops_after == total_takes(unfolded_all(from_box.after))

  spec wanted =
    unfolded_all(phrases) + one_pass(from_box).repeat(passes) + unfolded_all(from_box.after)
  claim followed(phrases, from_box, total_takes(wanted)) == wanted

  sum_repeated(one_pass(from_box), passes, action => Int(action.takes))
  prove passes * total_takes(one_pass(from_box)) / total_takes(one_pass(from_box)) == passes
}

proof fn run_repeated(run: [Action], action: Action, times: Int) {
  require times >= 0 and every each_one in run { each_one == action }
  decreases times
  claim run.repeat(times) == [action].repeat(run.size * times)

  if times > 0 { run_repeated(run, action, times - 1) }
}

proof fn sum_repeated<T: Exact>(items: [T], times: Int, value: fn(T) -> Int) {
  require times >= 0
  decreases times
  claim items.repeat(times).sum(value) == times * items.sum(value)

  if times > 0 { sum_repeated(items, times - 1, value) }
}

proof fn worked_takes(cells: [Stitch], side: Side) {
  claim total_takes(worked(cells, side)) == total_uses(cells)

  actions.same_loops(cells, side)
  actions.same_loops(cells.reversed(), side)
}

proof fn worked_joined(right: [Stitch], left: [Stitch], side: Side) {
  claim worked(right + left, side)
    == if side == :right {
      worked(right, side) + worked(left, side)
    } else {
      worked(left, side) + worked(right, side)
    }
}

proof fn worked_repeated(cells: [Stitch], side: Side, times: Int) {
  require times >= 0
  decreases times
  claim worked(cells.repeat(times), side) == worked(cells, side).repeat(times)

  if times > 0 {
    worked_repeated(cells, side, times - 1)
    repeats_either_way(cells, times)
  }
}

proof fn repeats_either_way<T: Exact>(items: [T], times: Int) {
  require times >= 1
  decreases times
  claim identical(items.repeat(times), items.repeat(times - 1) + items)
  claim identical(items.repeat(times), items + items.repeat(times - 1))

  if times > 1 { repeats_either_way(items, times - 1) }
}
