// Lays out the screen, and passes keys on to the editor.
import extra/term_ui as ui
import extra/tui { Event, Frame, Style }
import ./actions
import ./app { App }
import ./chart_view { flag_style, muted }
import ./dialogs
import ./drafts { Draft }
import ./help
import ./instructions_view
import ./keys
import ./stitches { loops_left, loops_used }
import ./storage
import ./workspace { Dialog, Leaving, Workspace }

const instructions_percent = 36

// What a key asks for, if it's about the files or the help, and isn't a command to the chart.
type Shortcut = save | save_as | export | open | quit | help

// This runs again after every key, so the state changes only inside a handler.
pub fn show(edit state: Workspace) {
  // Unsaved changes are left behind only by a y, in answer to the question about them.
  claim before Workspace.leave(workspace, leaving) {
    workspace.chart() == workspace.saved
      or (old state.dialog is some(:unsaved(asked))
        and asked == leaving
        and last ui.is_pressed(:char('y'), _, _) returned true)
  }

  // There's no other way to quit, or to get to where another chart is opened.
  claim before ui.quit() { old state.has_quit or Workspace.leave(_, :quit) called }
  claim if state.has_quit { old state.has_quit or Workspace.leave(_, :quit) called }
  claim before Workspace.from_file(_) { old state.dialog is some(:name(:open)) }
  claim if state.dialog is some(:name(:open)) {
    old state.dialog is some(:name(:open)) or Workspace.leave(_, :open) called
  }

  // A save on the way out goes on once it's written, and no other save does.
  claim after storage.write(_, _, _) returned _ {
    if way_out(old state.dialog) is some(leaving) { Workspace.leave(_, leaving) called }
  }

  claim not Workspace.leave called
    or Workspace.ask_to_leave called
    or (way_out(old state.dialog) is some(leaving) and Workspace.leave(_, leaving) called)

  // Its questions keep where it's going, and no other dialog is on the way anywhere.
  claim if state.dialog is some(:name(:write(_)) | :replace(_, _)) {
    way_out(state.dialog) == way_out(old state.dialog)
  }

  // A file is replaced regardless of what it holds only by a y, in answer to a question about it.
  claim before storage.write(target, _, may_replace) {
    if may_replace == :anything {
      old state.dialog is some(:replace(_, asked))
        and asked.display() == target.path.display()
        and last ui.is_pressed(:char('y'), _, _) returned true
    }
  }

  // No dialog touches the chart, unless it opens another.
  claim if old state.dialog is not none {
    state.chart() == (old state).chart() or Workspace.from_file returned _
  }

  // Only a command changes the chart or what can be undone, so a save or an export never does.
  claim state.app.history == old state.app.history
    or App.perform called
    or Workspace.from_file returned _

  // A chart counts as saved only once it has been written, or read from a file.
  claim state.saved == old state.saved
    or (any storage.write(_, text, _) returned _ { text == storage.encode(state.saved) })
    or any storage.read_chart(_) returned opened { opened.0 == state.saved }

  title_bar(state)
  chart_and_instructions(state.app)
  status_line(state.app)
  help.reminders()

  // While a dialog is open nothing takes Ctrl-C, so it ends the program.
  if state.dialog is some(dialog) {
    dialogs.show(edit state, dialog)
  } else {
    if pressed_shortcut() is some(shortcut) { follow_shortcut(edit state, shortcut) }
    ui.on_event(event => edit_with(edit state.app, event))
  }

  if state.has_quit { ui.quit() }
}

// Where the knitter was going when this dialog was opened.
spec fn way_out(dialog: Dialog?) -> Leaving? {
  match dialog {
    some(:unsaved(leaving)) => leaving
    some(:name(:write(:chart(then)))) | some(:replace(:chart(then), _)) => then
    else => none
  }
}

// On a narrow terminal, the instructions give way to the chart.
fn chart_and_instructions(state: App) {
  ui.with_size((columns, _) => ui.row(height: :fill, () => {
    ui.canvas((edit frame) => draw_chart(edit frame, state))
    width = columns * instructions_percent / 100
    has_room = columns - width >= chart_view.least_width(state.history.now.chart)
    if state.shows_instructions and has_room {
      ui.panel("Instructions", width: :fixed(width), border_style: muted, () => {
        ui.canvas((edit frame) => instructions_view.draw(edit frame, state.history.now))
      })
    }
  }))
}

fn draw_chart(edit frame: Frame, state: App) {
  if frame.columns >= chart_view.least_width(state.history.now.chart) {
    chart_view.draw(edit frame, state.history.now, state.marked())
  } else {
    frame.put(0, 0, "Too", muted)
    frame.put(0, 1, "narrow", muted)
  }
}

fn pressed_shortcut() -> Shortcut? {
  if ui.is_pressed(:char('s')) or ui.is_pressed(:char('s'), mods: :ctrl) { return :save }
  if ui.is_pressed(:char('S')) { return :save_as }
  if ui.is_pressed(:char('e')) { return :export }
  if ui.is_pressed(:char('O')) { return :open }
  if ui.is_pressed(:char('q')) or ui.is_pressed(:char('c'), mods: :ctrl) { return :quit }
  if ui.is_pressed(:char('?')) { return :help }
  none
}

fn follow_shortcut(edit state: Workspace, shortcut: Shortcut) {
  state.app.count = state.app.count.after_shortcut()
  match shortcut {
    :save => state.save_or_ask_name()
    :save_as => state.ask_name(:write(:chart(none)))
    :export => state.ask_name(:write(:instructions))
    :open => state.ask_to_leave(:open)
    :quit => state.ask_to_leave(:quit)
    :help => state.dialog = :help
  }
}

fn edit_with(edit state: App, event: Event) -> Bool {
  :key(key, :plain) = event else return false
  state.perform(keys.command_for(key) else return false)
  true
}

// The count of flags is here because a flagged row may have scrolled out of sight.
fn title_bar(state: Workspace) {
  chart = state.app.history.now.chart
  flags = chart.flagged_rows().size
  ui.row(gap: 2, padding: (1, 0), style: Style { reverse: true }, () => {
    ui.label(
      tui.truncate(state.name_without_folder(), 24) + if state.has_changes() { "*" } else { "" },
      style: Style { bold: true },
    )
    ui.label(chart.knitting.title)
    ui.label(state.app.mode.name)
    if state.app.mark is not none { ui.label("( repeat") }
    if state.app.count is :exactly(count) { ui.label("× {count}") }
    ui.spacer()
    if flags > 0 {
      ui.label("! {flags.with_noun("row", "rows")} flagged", style: flag_style)
    } else {
      ui.label("all rows add up")
    }
  })
}

fn status_line(state: App) {
  draft = state.history.now
  message = state.message()
  if not message.is_empty() {
    ui.text(message, style: Style { bold: true })
  } else if draft.chart.mismatch(draft.row) is some(mismatch) {
    status_label(draft, "! " + mismatch.explanation("Row {draft.row + 1}"), flag_style)
  } else {
    status_label(draft, cursor_text(draft), Style {})
  }
}

// In a box, its counts come after the text. They're shortened if the line is full, since a second
// line would move the chart.
fn status_label(draft: Draft, text: Str, style: Style) {
  box = draft.box() else return ui.label(text, style: style)
  if not box.has(draft.column) { return ui.label(text, style: style) }
  used = loops_used(draft.stitches()[box.start..box.end])
  left = loops_left(draft.stitches()[box.start..box.end])
  ui.with_size(height: :fixed(1), (columns, _) => {
    in_full = "{text}  Box uses {used}, leaves {left}"
    ui.label(
      if in_full.char_count() <= columns { in_full } else { "{text}  Box {used}→{left}" },
      style: style,
    )
  })
}

fn cursor_text(draft: Draft) -> Text {
  place = "Row {draft.row + 1}, column {draft.column + 1}"
  stitch = draft.stitch() else return place
  action =
    actions.action_for(stitch, draft.chart.side(draft.row)) else return "{place}: {stitch.title}"
  "{place}: {stitch.title} ({action.abbreviation()}), uses {stitch.uses}, leaves {stitch.leaves}"
}
