// Folds a row around its pattern repeat, so that the same words serve every width.
import ./actions { Action }
import ./folding { Phrase, fold }
import ./repeats { is_counted }

// What the hands do before a row's repeat, in it and after it. If it has none, it's all `before`.
pub data Sections { before: List<Action>, inside: List<Action> = [], after: List<Action> = [] }

// A `run` is as in "k to end". Its `length` is for the chart's own width, and isn't written.
pub type Body = starred(List<Phrase>) | run(action: Action, length: Int)

// The rest of a row, from its repeat on. `body` is worked until `loops_after` loops remain.
pub data Repeat { body: Body, loops_after: Int, after: List<Phrase> }

// Returns the phrases before the repeat, and the rest of the row.
pub fn Sections.folded(self) -> (List<Phrase>, Repeat?) {
  first = @inside.first() else return (fold(@before), none)
  if not (is_counted(first) and @inside.all(action => action == first)) {
    return (fold(@before), Repeat(:starred(fold(@inside)), @after))
  }

  start = if @before.find_last_where(action => action != first) is some(at) { at + 1 } else { 0 }
  end = @after.find_where(action => action != first) else @after.size
  length = @before.size - start + @inside.size + end
  (fold(@before[..start]), Repeat(:run(first, length), @after[end..]))
}

fn Repeat.new(take body: Body, after: [Action]) -> Repeat {
  Repeat { body, loops_after: after.sum(action => Int(action.takes)), after: fold(after) }
}
