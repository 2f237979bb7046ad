// What the screen shows, and what each key does.
import extra/term_ui as ui
import ./stitches { Stitch, loops_left, loops_used }

pub data App { row: List<Stitch> = [] }

// This runs again after every key, so the state changes only inside a handler.
pub fn show(edit app: App) {
  ui.label(app.row.reversed().map(stitch => stitch.symbol).join(" "), align: :right)
  ui.label("uses {loops_used(app.row)}, leaves {loops_left(app.row)}", align: :right)
  for stitch in Stitch.all {
    if ui.is_pressed(:char(stitch.key)) { app.row.push(stitch) }
  }

  if ui.is_pressed(:char('q')) { ui.quit() }
}
