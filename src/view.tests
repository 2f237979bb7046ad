// A Session runs the view with no terminal.

fn screen_after(keys: Str) -> Text {
  var app = App {}, session = ui.Session.new((40, 10))
  session.send_keys(keys)
  frame = session.render((edit provider) => with ui.View = edit provider { show(edit app) })
  frame.text()
}

test "stitches are charted from right to left, and their loops are counted" {
  screen = screen_after("koo/")
  expect screen.contains("/ ○ ○ ·") and screen.contains("uses 3, leaves 4")
}
