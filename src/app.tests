import ./keys
import ./samples { chart_of }

pub fn after_typing(typed: Str) -> App {
  var state = App.new(Chart.new())
  for char in typed.chars {
    state.perform(
      keys.command_for(if char == '\r' { :enter } else { :char(char) }) else panic("no such key")
    )
  }

  state
}

pub fn charted(typed: Str) -> Chart { after_typing(typed).history.now.chart }

test "brackets repeat the stitches between them" {
  expect charted("p(o/3)k") == chart_of(["po/o/o/k"])
  expect charted("(2ko)") == chart_of(["kkokko"])
  expect charted("(ko1)") == chart_of(["ko"])
  expect charted("6k\r(o/)") == chart_of(["kkkkkk", "o/o/kk"])
}

test "a repeat doesn't carry over to another row" {
  state = after_typing("(kk\rp)")
  expect state.history.now.chart == chart_of(["kk", "pk"])
    and state.message().starts_with("To repeat")
}

test "b boxes what ) would repeat, in place of the old box, and closes the repeat" {
  expect charted("k(o/bk") == chart_of(["k(o/)k"])
  expect charted("(kkb(o/b") == chart_of(["kk(o/)"])
  expect charted("k(o/bb") == chart_of(["ko/"])
}

test "b only gives a notice if there's nothing to box" {
  state = after_typing("(kkb(b")
  expect state.history.now.chart == chart_of(["(kk)"]) and state.message().starts_with("To box")
  expect state.mark == 2
}

test "B boxes every row or none, in one step" {
  expect charted("4k\r\rp(ppbB") == chart_of(["k(kk)k", "k(kk)k", "p(pp)k"])
  expect charted("4k\r\rp(ppbBu") == chart_of(["kkkk", "kkkk", "p(pp)k"])
  expect charted("(kkb\r\rbB") == chart_of(["kk", "kk", "kk"])
}

test "B names the lowest row that's too short, and changes nothing" {
  state = after_typing("4k\rkkc\r\r(4pbB")
  expect state.history.now.chart == chart_of(["kkkk", "kk", "kk", "(pppp)"])
  expect state.message().starts_with("Row 2 is too short")
}

test "whatever is typed, undo goes back through every version of the chart" (choices: List<u8>) {
  chars = "ko/xw3()bBcdDifn\r".char_list()
  var state = App.new(Chart.new()), versions: List<Chart> = [Chart.new()]
  for choice in choices.first_items(40) {
    state.perform(match choice % 5 {
      0 => [Command.erase_next, :erase_previous, :move(-1, 0), :move(0, -2), :row_end][choice / 5
        % 5]
      else => keys.command_for(:char(chars[choice / 5 % chars.size])) else :add_row
    })

    if state.history.now.chart != versions[versions.size - 1] {
      versions.push(state.history.now.chart)
    }
  }

  for version in reverse versions {
    expect state.history.now.chart == version
    state.perform(:undo)
  }

  expect state.message() == "There's nothing to undo."
}
