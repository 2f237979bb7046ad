// The chart that's open, its file, and the questions that saving and opening have to ask.
import io
import ./app { App }
import ./charts { Chart }
import ./exports
import ./locations { expects_only, known_at, name_of }
import ./storage { Known, MayReplace }

// A save on the way out carries where it's going through its own questions, so that's forgotten as
// soon as one of them is closed or the save fails.
pub type Output = chart(then: Leaving?) | instructions
pub type Purpose = write(Output) | open

// What the knitter was about to do when she was asked about unsaved changes.
pub type Leaving = quit | open

pub type Dialog = name(Purpose) | replace(Output, Path) | unsaved(Leaving) | help

// Only this module says what's saved, or that it's time to quit.
pub type Workspace {
  pub app: App,
  // None until the chart has a name.
  file: Known? = none,
  // The chart as it was when it was last opened or saved.
  pub readonly saved: Chart,
  last_export: Known? = none,
  pub dialog: Dialog? = none,
  pub typed_name: Text = "",
  pub readonly has_quit: Bool = false,
}

pub fn Workspace.new() -> Workspace { Workspace { app: App.new(Chart.new()), saved: Chart.new() } }

// A new chart, for a file that doesn't exist yet.
pub fn Workspace.named(path: Path) -> Workspace {
  Workspace { ..Workspace.new(), file: Known { path } }
}

pub fn Workspace.from_file(path: Path) -> Workspace {
  claim if succeeds { result.dialog is none }
  claim if succeeds {
    not result.has_changes()
      and any storage.read_chart(_) returned opened { opened.0 == result.chart() }
  }

  (chart, file) = storage.read_chart(path)
  Workspace { app: App.new(chart), file, saved: chart }
}

pub fn Workspace.chart(self) -> Chart { @app.history.now.chart }

pub fn Workspace.has_changes(self) -> Bool {
  // A change between flat and round is as much work as a stitch.
  claim result == (@chart().rows != @saved.rows or @chart().knitting != @saved.knitting)

  @app.history.now.chart != @saved
}

pub fn Workspace.name(self) -> Text {
  if @file is some(file) { name_of(file.path) } else { "untitled.lace" }
}

pub fn Workspace.name_without_folder(self) -> Text {
  if @file is some(file) and file.path.name() is some(name) { "{name}" } else { @name() }
}

pub fn Workspace.stem(self) -> Text { @name_without_folder().trim_suffix(".lace") }

pub fn Workspace.ask_name(edit self, purpose: Purpose) {
  @dialog = :name(purpose)
  @typed_name = match purpose {
    :write(:chart(_)) => @name()
    :write(:instructions) => "{@stem()}.txt"
    :open => ""
  }
}

pub fn Workspace.accept_name(edit self, purpose: Purpose) {
  path = locations.typed_path(@typed_name, @file) else {
    @app.notice = "Type a name inside the working folder, such as shawl.lace."
    return
  }

  @dialog = none
  match purpose {
    :write(output) => @write_or_ask(output, path, may_replace: :only_known)
    :open => self = Workspace.from_file(path) catch e { return @report("Not opened: {e}") }
  }
}

pub fn Workspace.save_or_ask_name(edit self, then: Leaving? = none) {
  file = @file else return @ask_name(:write(:chart(then)))
  @write_or_ask(:chart(then), file.path, may_replace: :only_known)
}

// Writes the output, or asks first if that would lose something. A failure becomes the notice, and
// a save on the way out goes on only if there's none.
pub fn Workspace.write_or_ask(edit self, output: Output, path: Path, may_replace: MayReplace) {
  // The question about replacing a file is about this same save or export.
  claim @dialog is none | some(:name(:open))
    or (@dialog is some(:replace(asked, _)) and asked == output)

  @dialog = none
  match output {
    :chart(then) => {
      @write_chart(path, may_replace)
      if then is some(leaving) { @leave(leaving) }
    }
    :instructions => @write_instructions(path, may_replace)
  } catch e {
    match e {
      storage.WouldReplace(_) => @dialog = :replace(output, path)
      io.Error(problem) => @report("Not saved: {problem}")
    }
  }
}

fn Workspace.write_chart(edit self, path: Path, may_replace: MayReplace) {
  // A save that fails leaves the changes unsaved, so that quitting still asks about them.
  claim if fails { @saved == old @saved }
  claim if succeeds { not @has_changes() }
  claim before storage.write(target, _, _) { expects_only(target, path, old @file) }

  chart = @chart()
  @file = storage.write(known_at(path, @file), storage.encode(chart), may_replace)
  @saved = chart
  @report("Saved {name_of(path)}.")
}

fn Workspace.write_instructions(edit self, path: Path, may_replace: MayReplace) {
  claim before storage.write(target, text, _) {
    expects_only(target, path, old @last_export) and text == exports.document((old self).chart())
  }

  // Not even a y lets an export replace the chart's own file.
  claim before storage.write(_, _, _) {
    if old @file is some(own) { locations.were_told_apart(path, own.path) }
  }

  if @file is some(own) and locations.would_take(path, own.path) {
    return @report("Not exported: {name_of(path)} is the chart itself.")
  }

  chart = @chart()
  @last_export = storage.write(known_at(path, @last_export), exports.document(chart), may_replace)
  flags = chart.flagged_rows().size
  warning = if flags > 0 { ", with {flags.with_noun("row", "rows")} flagged" } else { "" }
  @report("Exported {name_of(path)}{warning}.")
}

fn Workspace.report(edit self, take notice: Text) { @app.notice = notice }

pub fn Workspace.ask_to_leave(edit self, leaving: Leaving) {
  if @has_changes() { @dialog = :unsaved(leaving) } else { @leave(leaving) }
}

pub fn Workspace.leave(edit self, leaving: Leaving) {
  claim if leaving == :quit { @has_quit } else { @dialog is some(:name(:open)) }

  match leaving {
    :quit => @has_quit = true
    :open => @ask_name(:open)
  }
}
