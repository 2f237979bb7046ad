// The chart that's open, its file, and the questions that saving and opening have to ask.
import io
import ./app { App }
import ./charts { Chart }
import ./storage { Known }

pub type Purpose = save | open

// What the knitter was about to do when she was asked about unsaved changes.
pub type Leaving = quit | open

pub type Question = name(Purpose) | replace(Path) | unsaved(Leaving)

pub data Workspace {
  app: App,
  // None until the chart has a name.
  file: Known? = none,
  // The chart as it was when it was last opened or saved.
  saved: Chart,
  question: Question? = none,
  typed_name: Text = "",
  has_quit: Bool = false,
}

pub fn Workspace.new() -> Workspace { Workspace { app: App.new(Chart.new()), saved: Chart.new() } }

pub fn Workspace.from_file(path: Path) -> Workspace {
  (chart, file) = storage.read_chart(path)
  Workspace { app: App.new(chart), file, saved: chart }
}

pub fn Workspace.chart(self) -> Chart { @app.history.now.chart }

pub fn Workspace.has_changes(self) -> Bool { @app.history.now.chart != @saved }

pub fn Workspace.name(self) -> Text {
  if @file is some(file) { name_of(file.path) } else { "untitled.lace" }
}

pub fn name_of(path: Path) -> Text {
  if path.name() is some(name) { "{name}" } else { path.display() }
}

pub fn Workspace.ask_name(edit self, purpose: Purpose) {
  @question = :name(purpose)
  @typed_name = match purpose {
    :save => @name()
    :open => ""
  }
}

// A typed name is always inside the working folder.
pub fn Workspace.accept_name(edit self, purpose: Purpose) {
  folder: Path = "."
  path = folder.inside(@typed_name) else {
    @app.notice = "Type a name inside the working folder, such as shawl.lace."
    return
  }

  @question = none
  match purpose {
    :save => @save_to(path, false)
    :open => self = Workspace.from_file(path) catch e { return @report("Not opened: {e}") }
  }
}

pub fn Workspace.save(edit self) {
  if @file is some(file) { @save_to(file.path, false) } else { @ask_name(:save) }
}

pub fn Workspace.save_to(edit self, path: Path, may_replace: Bool) {
  @question = none
  chart = @chart()
  @file = storage.write(known_at(path, @file), storage.encode(chart), may_replace) catch e {
    match e {
      storage.WouldReplace(_) => @question = :replace(path)
      io.Error(problem) => @report("Not saved: {problem}")
    }

    return
  }

  @saved = chart
  @report("Saved {name_of(path)}.")
}

fn known_at(path: Path, last: Known?) -> Known {
  if last is some(known) and known.path.display() == path.display() {
    known
  } else {
    Known { path }
  }
}

fn Workspace.report(edit self, take notice: Text) { @app.notice = notice }

pub fn Workspace.ask_to_leave(edit self, leaving: Leaving) {
  if @has_changes() { @question = :unsaved(leaving) } else { @leave(leaving) }
}

// If the save fails or has a question of its own, the chart stays open.
pub fn Workspace.save_and_leave(edit self, leaving: Leaving) {
  @save()
  if not @has_changes() { @leave(leaving) }
}

pub fn Workspace.leave(edit self, leaving: Leaving) {
  match leaving {
    :quit => @has_quit = true
    :open => @ask_name(:open)
  }
}
