// Folds a row around its box, so that the same words serve every width.
import ./actions { Action, total_takes }
import ./folding { Phrase, fold, unfolded_all, unfolds_to }
import ./repeats { is_counted }

// What the hands do before a row's box, in it and after it. If it has none, it's all `before`.
pub data Sections { before: List<Action>, inside: List<Action> = [], after: List<Action> = [] }

pub spec fn is_well_formed(row: Sections) -> Bool {
  row.after.is_empty() or not row.inside.is_empty()
}

// A `run` is as in "k to end". Its `length` is for the chart's own width, and isn't written.
pub type Body = starred(List<Phrase>) | run(action: Action, length: Int)

// The rest of a row, from its box on. `body` is worked until `loops_after` loops remain.
pub data FromBox { body: Body, loops_after: Int, after: List<Phrase> }

// Whether `outer` is `inner` with nothing but this action added at its start, or else at its end.
spec fn is_padded(outer: [Action], inner: [Action], action: Action, is_at_start: Bool) -> Bool {
  padding = [action].repeat(max(outer.size - inner.size, 0))
  outer == if is_at_start { padding + inner } else { inner + padding }
}

// Whether the phrases unfold to the chart's own sections, but for what a run has taken in. This is
// all that a knitter can tell from the words, which don't give a run's length, so widths.stet
// builds on it to show that they serve every width.
pub spec fn stands_for(phrases: [Phrase], from_box: FromBox?, row: Sections) -> Bool {
  rest = from_box else return row.inside.is_empty() and unfolds_to(phrases, row.before)
  after = unfolded_all(rest.after)
  not row.inside.is_empty() and rest.loops_after == total_takes(after) and match rest.body {
    :starred(body) =>
      unfolds_to(phrases, row.before) and unfolds_to(body, row.inside) and after == row.after
    :run(action, _) => action.takes == 1
      and (every inner in row.inside { inner == action })
      and is_padded(row.before, unfolded_all(phrases), action, false)
      and is_padded(row.after, after, action, true)
  }
}

// Whether each section is exactly what its phrases unfold to, a run's length included. Unlike
// `stands_for`, that's true of just one set of sections, those of `as_written`. `fold_alike` needs
// this to show that rows with the same phrases have the same sections.
spec fn unfolds_exactly(phrases: [Phrase], from_box: FromBox?, row: Sections) -> Bool {
  rest = from_box else return row.inside.is_empty() and unfolds_to(phrases, row.before)
  unfolds_to(phrases, row.before) and unfolds_to(rest.after, row.after) and match rest.body {
    :starred(body) => unfolds_to(body, row.inside)
    :run(action, length) => length >= 0 and row.inside == [action].repeat(length)
  }
}

// Returns the phrases before the box, and the rest of the row.
pub fn Sections.folded(self) -> (List<Phrase>, FromBox?) {
  claim stands_for(result.0, result.1, self)
  claim @as_written() returns _ and unfolds_exactly(result.0, result.1, @as_written())

  parts = @as_written()
  if parts.inside.is_empty() { return (fold(parts.before), none) }
  body: Body = match parts.run_action() {
    some(action) => :run(action, parts.inside.size)
    none => :starred(fold(parts.inside))
  }

  (fold(parts.before), FromBox(body, parts.after))
}

// Returns the sections as the words divide them: a run takes in the same actions next to it.
pub fn Sections.as_written(self) -> Sections {
  run = @run_action() else return self
  start = if @before.find_last_where(action => action != run) is some(at) { at + 1 } else { 0 }
  end = @after.find_where(action => action != run) else @after.size
  Sections {
    before: @before[..start],
    inside: @before[start..].list() + @inside + @after[..end],
    after: @after[end..],
  }
}

// Comparing rows as they're written is as good as folding them and comparing the phrases.
pub proof fn fold_alike(a: Sections, b: Sections) {
  require is_well_formed(a) and is_well_formed(b)
  claim if a.folded() returns first and b.folded() returns second {
    (first == second) == (a.as_written() == b.as_written())
  }
}

// A box is a run if it's worked as all knits or all purls.
fn Sections.run_action(self) -> Action? {
  first = try @inside.first()
  if is_counted(first) and @inside.all(action => action == first) { first } else { none }
}

fn FromBox.new(take body: Body, after: [Action]) -> FromBox {
  FromBox { body, loops_after: after.sum(action => Int(action.takes)), after: fold(after) }
}
