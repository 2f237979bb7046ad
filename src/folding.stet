// Folds a row's actions into phrases with repeats.
import ./actions { Action }
import ./repeats

// One repeat inside another is as much as a knitter will follow.
const bracket_levels = 2

pub type Phrase = once(Action) | repeat(body: List<Phrase>, times: Size)

pub fn Phrase.action_count(self) -> Int {
  match self {
    :once(_) => 1
    :repeat(body, times) => times * body.sum(inner => inner.action_count())
  }
}

// What a knitter does when she follows a phrase.
spec fn unfolded(phrase: Phrase) -> List<Action> {
  match phrase {
    :once(action) => [action]
    :repeat(body, times) => body.flat_map(inner => unfolded(inner)).repeat(times)
  }
}

pub spec fn unfolded_all(phrases: [Phrase]) -> [Action] {
  phrases.flat_map(phrase => unfolded(phrase))
}

pub spec fn unfolds_to(phrases: [Phrase], row: [Action]) -> Bool { unfolded_all(phrases) == row }

pub fn fold(row: [Action], levels: Int = bracket_levels) -> List<Phrase> {
  claim unfolds_to(result, row)

  choices = repeats.suggest(row, levels)
  var phrases = List<Phrase>(), at: Size = 0
  while at < row.size {
    invariant at <= row.size and unfolds_to(phrases, row[..at])

    body = row[at..at + choices[at].length]
    (times, end) = follow_repeat(row, at, body, choices[at].times)
    if times < 2 {
      phrases.push(:once(row[at]))
      at += 1
    } else {
      phrases.push(:repeat(fold(body, levels - 1), times))
      at = end
    }
  }

  phrases
}

// Returns how many times `body` comes in the row from `start` on, up to `limit`, and where that
// ends.
fn follow_repeat(row: [Action], start: Size, body: [Action], limit: Size) -> (Size, Size) {
  require start <= row.size
  claim start <= result.1 <= row.size and row[start..result.1] == body.repeat(result.0)

  var times: Size = 0, end = start
  while times < limit and row[end..].starts_with(body) {
    times += 1
    end += body.size
  }

  (times, end)
}
