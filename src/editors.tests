// Runs the view with no terminal, so that a test can press keys and look at the editor's state.
import extra/term_ui as ui
import extra/tui { Frame }
import ./view
import ./workspace { Workspace }

pub type Editor { pub state: Workspace, session: ui.Session, pub readonly frame: Frame }

pub fn Editor.new(take state: Workspace = Workspace.new(), size: (Int, Int) = (80, 24)) -> Editor {
  Editor { state, session: ui.Session.new(size), frame: Frame.new(size) }
}

// Types the keys, and draws the screen. Esc has to come last, since it's Alt before another key.
pub fn Editor.press(edit self, keys: Str) {
  @session.send_keys(keys)
  edit state = @state
  @frame =
    @session.render((edit provider) => with ui.View = edit provider { view.show(edit state) })
}

pub fn Editor.screen(self) -> Text { @frame.text() }

pub fn Editor.has_quit(self) -> Bool { @session.has_quit() }
