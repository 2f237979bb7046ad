// The draft that's being edited, with undo and redo.
import ./charts { Chart }
import ./drafts { Draft }

// Both ends are kept, so that undo and redo each put the cursor where the change was.
type Change { before: Draft, after: Draft }

// The first `done` changes can be undone, and the rest redone.
pub type History { pub readonly now: Draft, changes: List<Frozen<Change>>, done: Size }
  claim @done <= @changes.size
  claim every at in 1..@changes.size { @changes[at - 1].after.chart == @changes[at].before.chart }
  claim if @done > 0 { @now.chart == @changes[@done - 1].after.chart }
  claim if @done < @changes.size { @now.chart == @changes[@done].before.chart }

// The charts that undo goes back through, oldest first.
pub spec fn History.past(self) -> List<Chart> {
  @changes[..@done].map(change => change.before.chart)
}

// The charts that redo goes on through.
pub spec fn History.future(self) -> List<Chart> {
  @changes[@done..].map(change => change.after.chart)
}

pub fn History.new(take chart: Chart) -> History {
  claim result.now.chart == old chart and result.past().size == 0 and result.future().size == 0

  History { now: Draft { chart }, changes: [], done: 0 }
}

// If only the cursor has moved, there's nothing to undo.
pub fn History.go_to(edit self, take next: Draft) {
  claim @now == old next
  claim if @now.chart == old @now.chart {
    @past() == (old self).past() and @future() == (old self).future()
  } else {
    @past() == (old self).past() + [old @now.chart] and @future().size == 0
  }

  if next.chart != @now.chart {
    @changes.truncate(@done)
    @changes.push(Frozen.of(Change { before: @now, after: next }))
    @done += 1
  }

  @now = next
}

// Returns false if there's nothing to undo.
pub fn History.undo(edit self) -> Bool {
  claim result == ((old self).past().size > 0)
  claim if result {
    @past() + [@now.chart] == (old self).past()
      and @future() == [old @now.chart] + (old self).future()
  } else {
    self == old self
  }

  if @done == 0 { return false }
  @done -= 1
  @now = @changes[@done].before
  true
}

// Returns false if there's nothing to redo.
pub fn History.redo(edit self) -> Bool {
  claim result == ((old self).future().size > 0)
  claim if result {
    @past() == (old self).past() + [old @now.chart]
      and [@now.chart] + @future() == (old self).future()
  } else {
    self == old self
  }

  if @done == @changes.size { return false }
  @now = @changes[@done].after
  @done += 1
  true
}
