// The boxes that ask the knitter a question, or list the keys.
import extra/term_ui as ui
import ./help
import ./locations { name_of }
import ./workspace { Purpose, Dialog, Workspace }

table name_title(purpose: Purpose) -> Str {
  :write(:chart(_))     => "Save the chart as"
  :write(:instructions) => "Export the instructions to"
  :open                 => "Open a chart"
}

pub fn show(edit state: Workspace, dialog: Dialog) {
  match dialog {
    :name(purpose) => ui.dialog("name {purpose}", name_title(purpose), () => {
      if ui.text_input("name", edit state.typed_name) { state.accept_name(purpose) }
      close_on_escape(edit state)
    })
    :replace(output, path) => ui.dialog("replace", "Replace {name_of(path)}?", () => {
      ui.text("{name_of(path)} holds something else, which would be lost.")
      if ui.is_pressed(:char('y'), help: "replace it") {
        state.write_or_ask(output, path, may_replace: :anything)
      }

      close_on_escape(edit state)
    })
    :unsaved(leaving) => ui.dialog("unsaved", "Unsaved changes", () => {
      ui.text("{state.name()} has changes that aren't saved.")
      if ui.is_pressed(:char('s'), help: "save") { state.save_or_ask_name(then: leaving) }
      if ui.is_pressed(:char('y'), help: "discard them") { state.leave(leaving) }
      close_on_escape(edit state)
    })
    :help => ui.dialog("help", "Keys", width: :fixed(78), () => {
      help.all_keys()
      close_on_escape(edit state)
    })
  }
}

fn close_on_escape(edit state: Workspace) {
  if ui.is_pressed(:escape, help: "go back") { state.dialog = none }
  ui.key_help()
}
