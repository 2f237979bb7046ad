// Few kinds of action, so that random rows have repeats.
type Common = knit | purl | yarn_over

fn actions_of(row: [Common]) -> List<Action> {
  row.map(common => match common {
    :knit => Action.k
    :purl => Action.p
    :yarn_over => Action.yo
  })
}

fn cost_of(phrases: [Phrase]) -> Int {
  phrases.sum(phrase => match phrase {
    :once(_) | :repeat([:once(:k | :p)], _) => 2
    :repeat([:once(_)], _) => 3
    :repeat(body, _) => 3 + cost_of(body)
  })
}

// Tries every way to fold the row.
fn lowest_cost(row: [Action], levels: Int) -> Int {
  if row.is_empty() { return 0 }
  var lowest = 2 + lowest_cost(row[1..], levels)
  for length in 1..=row.size / 2 {
    body = row[..length]
    is_run = body is [:k | :p]
    if levels == 0 and not is_run { continue }
    for times in 2..=row.size / length {
      if not row.starts_with(body.repeat(times)) { break }
      cost = if is_run { 2 } else if length == 1 { 3 } else { 3 + lowest_cost(body, levels - 1) }
      lowest = min(lowest, cost + lowest_cost(row[length * times..], levels))
    }
  }

  lowest
}

test "no folding is easier to read than the one that's found" (
  start: List<Common>,
  body: List<Common>,
) {
  row = actions_of(start.first_items(4) + body.first_items(5).repeat(2))
  expect cost_of(fold(row)) == lowest_cost(row, 2)
}

test "a repeat can hold another" {
  inner: List<Action> = [:yo, :ssk]
  expect fold((inner.repeat(3) + [Action.p]).repeat(4))
    == [:repeat([:repeat([:once(:yo), :once(:ssk)], 3), :once(:p)], 4)]
}

test "an empty row has no phrases" { expect fold([]).is_empty() }

test "a long row folds as well as a short one" {
  body: List<Action> = [:k, :k, :yo, :cdd, :yo, :k]
  expect fold(body.repeat(1000)) is [:repeat(_, 1000)]
  expect fold(List.filled(5000, Action.k)) == [:repeat([:once(:k)], 5000)]
}
