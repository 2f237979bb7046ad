// lace [FILE]
//
// Edits a lace knitting chart on the terminal.
import cli
import io
import screen_io { ScreenIo }
import sockets
import system
import tasks
import terminal
import extra/term_ui as ui
import ./storage
import ./view
import ./workspace { Workspace }

// The claims on `view.show` say when it may quit or replace a file.
claim never uses ui.quit except [view.show]
claim never uses storage.write except [view.show]
claim never uses files except [files.read, storage.write, storage.save_recovery]

// Edits the knitting chart in FILE, or begins one.
data Options { file: cli.File? }

Options is cli.Cli { file as "FILE" }

// The changes are rescued after the screen has ended, so a limit on how long that may take after a
// signal would lose them.
const time_to_stop = forever

// Once the program has ended, Ctrl-C throws away any output that the terminal hasn't taken yet.
const time_to_show = 250ms

fn open_or_begin(path: Path) -> Workspace {
  Workspace.from_file(path) catch io.Error { reason: :missing, .. } { Workspace.named(path) }
}

// Takes over the terminal, runs the view until it ends, and then puts the terminal back.
fn run_on_screen(edit state: Workspace) -> ui.Ending {
  // With the mouse off, the instructions can be selected and copied.
  options = ui.Options { uses_mouse: false }
  (ending, received) = terminal.full_screen(time_to_stop, screen => with ScreenIo = screen.io() {
    ui.run(edit state, options, (edit draft, edit provider) => with ui.View = edit provider {
      // After a signal, the keys that are still waiting would only hold up the rescue.
      if tasks.yield_now() { view.show(edit draft) }
    })
  })

  // If a signal stopped the program, it exits by that signal once main has returned.
  if received is some(signal) { Signals.exit_with_signal(signal) }
  ending
}

// The knitter couldn't be asked about these changes, so her own file is left as it is.
fn rescue_changes(state: Workspace) {
  claim if state.chart() != state.saved {
    (any storage.save_recovery(_, chart) returned _ { chart == state.chart() })
      or any Console.print(text) returned _ { text == storage.encode(state.chart()) }
  }

  if not state.has_changes() { return }
  {
    name = storage.save_recovery(state.stem(), state.chart())
    Log.line("lace: the unsaved changes are in {name}")
  } catch e {
    Console.print(storage.encode(state.chart()))
    Log.line("lace: the chart is printed above, since it couldn't be saved: {e}")
  }

  _ = tasks.sleep(time_to_show)
}

// Returns the exit code.
fn edit_chart(edit state: Workspace) -> u8 {
  // Unless the knitter chose to quit, the chart is rescued as she left it.
  claim (run_on_screen(_) returned :quit) or any rescue_changes(rescued) returned _ {
    rescued.chart() == state.chart() and rescued.saved == state.saved
  }

  ending = run_on_screen(edit state) catch e {
    rescue_changes(state)
    return io.report(1, "lace: can't use the terminal: {e}")
  }

  if ending is :quit { return 0 }
  rescue_changes(state)
  130  // as a shell reports Ctrl-C
}

fn main() -> u8 {
  claim never uses run_on_screen except [edit_chart]

  options = cli.read<Options>("lace") catch e { return cli.report(e) }
  var state = Workspace.new()
  if options.file is some(file) {
    state = open_or_begin(file.path()) catch e {
      return io.report(1, "lace: {system.unquoted_line("{e}")}")
    }
  }

  // Nothing may cut a rescue short. The screen hears signals while it runs, and then goes back to
  // this mode, in which Ctrl-C is a plain byte that neither kills the program nor discards what it
  // prints. The mode lasts until the program ends. If it can't be set, the screen will say why.
  _ = Terminal.set_input_mode(:no_echo)
  sockets.ignore_signals([:int, :term, :hup, :quit], () => edit_chart(edit state))
}
