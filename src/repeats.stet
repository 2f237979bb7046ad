// The search for a readable folding. It only makes suggestions, so a mistake here can make a row
// wordier but never wrong.
import ./actions { Action }

// Nobody keeps a longer repeat in her head. This also makes the search's time linear in the row.
const longest_repeat = 100

// How hard each part of a row is to read. Brackets cost more than a stitch, so that a repeat has to
// earn them: "k2, yo, k1, yo, k2" is better left alone than made "k1, (k1, yo) twice, k2".
const stitch_cost = 2
const bracket_cost = 3
const single_stitch_bracket_cost = 1

// The best way to go on from some point in a row: work the next `length` actions `times` times.
// `cost` is for all the rest of the row.
pub data Choice { length: Size, times: Size, cost: Int }

// The costs of the repeats seen so far, by their actions and the levels of brackets allowed in
// them.
type KnownCosts = Map<(List<Action>, Int), Int>

// Knits and purls are counted without brackets, as in "k5".
pub fn is_counted(action: Action) -> Bool { action is :k | :p }

// Returns a choice for each position in the row, and one for its end. Brackets nest no more than
// `levels` deep.
pub fn suggest(row: [Action], levels: Int) -> List<Choice> {
  var known: KnownCosts = Map()
  search(row, levels, edit known)
}

fn search(row: [Action], levels: Int, edit known: KnownCosts) -> List<Choice> {
  longest = if levels > 0 { min(longest_repeat, row.size / 2) } else { 1 }
  var best = List.filled(row.size + 1, Choice { length: 0, times: 0, cost: 0 })

  // `echoes[length]` counts the actions from `at` on that equal the one `length` further along.
  var echoes = List.filled(longest + 1, 0)
  for at in reverse 0..row.size {
    best[at] = Choice { length: 1, times: 1, cost: stitch_cost + best[at + 1].cost }

    // How far from `at` a shorter repeat goes on. One that fits twice in there is just a multiple.
    var reach = 0
    for length in 1..=min(longest, row.size - at - 1) {
      echoes[length] = if row[at] == row[at + length] { echoes[length] + 1 } else { 0 }
      if echoes[length] < length or 2 * length <= reach { continue }
      reach = length + echoes[length]
      cost = repeat_cost(row[at..at + length], levels, edit known) else continue

      // It may pay to stop early, and leave some stitches to begin the next repeat.
      most = reach / length
      for times in max(2, most - longest_repeat / length)..=most {
        choice = Choice { length, times, cost: cost + best[at + length * times].cost }
        if choice.is_better_than(best[at]) { best[at] = choice }
      }
    }
  }

  best
}

// Returns none if the repeat needs brackets, and no more are allowed.
fn repeat_cost(body: [Action], levels: Int, edit known: KnownCosts) -> Int? {
  if body is [action] and is_counted(action) { return stitch_cost }
  if levels <= 0 { return none }
  if body.size == 1 { return stitch_cost + single_stitch_bracket_cost }

  key = (body.list(), levels)
  if known.get(key) is some(cost) { return cost }
  cost = search(body, levels - 1, edit known)[0].cost + bracket_cost
  known[key] = cost
  cost
}

// A tie goes to the longer phrase, so that a run of knits isn't split for nothing.
fn Choice.is_better_than(self, other: Choice) -> Bool {
  @cost < other.cost or (@cost == other.cost and @length * @times > other.length * other.times)
}
