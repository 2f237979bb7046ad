// Saves, exports, opens and quits with the real keys, beside a plain model of the folder.
import io
import system { FakeDisk }
import ./charts { Chart }
import ./editors { Editor }
import ./exports
import ./keyboard { clear_line, escape }
import ./samples { chart_of }
import ./storage

with Fs, Disk, FileInfo, FileControl = FakeDisk.new()

// There are so few names that steps often use the same one. Two of them differ only by folder, and
// one is in a folder that isn't there.
table Name | path: Str       | title: Str {
  a        | "a"             | "a"
  b        | "b"             | "b"
  c        | "c"             | "c"
  other_a  | "old/a"         | "a"
  nowhere  | "no/a"          | "a"
  untitled | "untitled.lace" | "untitled.lace"
}

fn Name.file(self) -> Path {
  folder: Path = "."
  folder.inside(@path) else panic("each name is inside the folder")
}

type Answer = yes | escape

// What's typed if a save asks for a name, where none is Esc, and the answer if it asks to replace.
data Replies { name: Name?, answer: Answer }

type Choice = save(Replies) | discard | go_back

table Change | key: Str {
  knit       | "k"
  add_row    | "\r"
  knitting   | "f"
  undo       | "u"
}

// What another program may do to a file.
type Meddling = write_notes | write_chart | copy_from(Name) | remove

type Step =
  | change(Change)
  | save(Replies)
  | save_as(Name, Answer)
  | save_as_offered(Answer)
  | export(Name, Answer)
  | open(Name, Choice)
  | quit(Choice)
  | meddle(Name, Meddling)

type Steps = List<Step> where it.size <= 30

fn Editor.enter_name(edit self, name: Name) { @press("{clear_line}{name.path}\r") }

// `own` is the chart's file, and `exported` the latest export, each with what the editor left
// there.
type Model {
  files: Map<Name, Text>,
  saved: Chart,
  own: (Name, Text?)?,
  exported: (Name, Text?)? = none,
}

fn Model.offered_name(self) -> Name {
  if @own is some((name, _)) { name } else { :untitled }
}

// Expects a question just if something would be lost, and answers it. Returns true if it's written.
fn Model.write(
  edit self,
  edit editor: Editor,
  name: Name,
  text: Str,
  known: (Name, Text?)?,
  answer: Answer,
) -> Bool {
  if name == :nowhere {
    expect editor.screen().contains("Not saved")
    return false
  }

  would_lose = @files.get(name) is some(held)
    and held != text
    and not (known is some((file, some(left))) and file == name and left == held)
  expect editor.screen().contains("Replace {name.path}?") == would_lose
  if would_lose {
    @expect_on_disk()
    editor.press(if answer == :yes { "y" } else { escape })
    if answer != :yes { return false }
  }

  expect editor.screen().contains("Saved {name.path}.")
    or editor.screen().contains("Exported {name.path}")
  @files[name] = text
  true
}

fn Model.save(edit self, edit editor: Editor, name: Name, answer: Answer) -> Bool {
  chart = editor.state.chart()
  text = storage.encode(chart)
  if not @write(edit editor, name, text, @own, answer) { return false }
  @saved = chart
  @own = (name, text)
  true
}

// Expects to be asked for a name just if the chart has none. Returns true if it's saved.
fn Model.save_own(edit self, edit editor: Editor, replies: Replies) -> Bool {
  expect editor.screen().contains("Save the chart as") == (@own is none)
  if @own is some((name, _)) { return @save(edit editor, name, replies.answer) }
  name = replies.name else {
    editor.press(escape)
    return false
  }

  editor.enter_name(name)
  @save(edit editor, name, replies.answer)
}

// Expects a question just if there are changes, and answers it. Returns true if the chart is left.
fn Model.leave(edit self, edit editor: Editor, choice: Choice) -> Bool {
  has_changes = editor.state.chart() != @saved
  expect editor.screen().contains("Unsaved changes") == has_changes
  if not has_changes { return true }
  expect not editor.has_quit()
  editor.press(match choice {
    :save(_) => "s"
    :discard => "y"
    :go_back => escape
  })

  if choice is :save(replies) { @save_own(edit editor, replies) } else { choice == :discard }
}

fn Model.meddle(edit self, name: Name, meddling: Meddling) {
  if name == :nowhere { return }
  text: Text? = match meddling {
    :write_notes => "my notes"
    :write_chart => storage.encode(chart_of(["pp"], :round))
    :copy_from(other) => @files.get(other)
    :remove => none
  }

  if text is some(contents) {
    io.save(name.file(), contents)
    @files[name] = contents
  } else {
    io.remove(name.file())
    _ = @files.swap_remove(name)
  }
}

fn Model.expect_on_disk(self) {
  expect io.list_names(".").count(name => name != "old") + io.list_names("old").size == @files.size
  for name, text in @files { expect io.read_text(name.file()) == text }
}

// With no `start`, the chart is a new one that has no name.
fn follow(start: Name?, steps: [Step]) {
  first = chart_of(["kk"])
  text = storage.encode(first)
  io.make_folders("old")
  io.save("c", "my notes")
  var editor = Editor(size: (60, 12))
  var model = Model { files: Map.of_pairs([(Name.c, "my notes")]), saved: Chart.new(), own: none }
  if start is some(name) {
    io.save(name.file(), text)
    editor.state = Workspace.from_file(name.file())
    model.files[name] = text
    (model.saved, model.own) = (first, (name, text))
  }

  for step in steps {
    var chart = editor.state.chart()
    match step {
      :change(change) => {
        editor.press(change.key)
        chart = editor.state.chart()
      }
      :save(replies) => {
        editor.press("s")
        _ = model.save_own(edit editor, replies)
      }
      :save_as(name, answer) => {
        editor.press("S")
        editor.enter_name(name)
        _ = model.save(edit editor, name, answer)
      }
      :save_as_offered(answer) => {
        editor.press("S\r")
        _ = model.save(edit editor, model.offered_name(), answer)
      }
      :export(name, answer) => {
        editor.press("e")
        editor.enter_name(name)
        pattern = exports.document(chart)
        if model.own is some((own, _)) and own == name {
          expect editor.screen().contains("is the chart itself")
        } else if model.write(edit editor, name, pattern, model.exported, answer) {
          model.exported = (name, pattern)
        }
      }
      :open(name, choice) => {
        editor.press("O")
        has_left = model.leave(edit editor, choice)
        expect has_left == editor.screen().contains("Open a chart")
        if has_left {
          editor.enter_name(name)
          if model.files.get(name) is some(held) and held.starts_with("\{") {
            chart = editor.state.chart()
            expect storage.encode(chart) == held and not editor.state.app.history.undo()
            model = Model { files: model.files, saved: chart, own: (name, held) }
          } else {
            expect editor.screen().contains("Not opened")
          }
        }
      }
      :quit(choice) => {
        editor.press("q")
        expect model.leave(edit editor, choice) == editor.has_quit()
        if editor.has_quit() { return model.expect_on_disk() }
      }
      :meddle(name, meddling) => model.meddle(name, meddling)
    }

    model.expect_on_disk()
    editor.press("")
    expect editor.state.chart() == chart and editor.state.dialog is none
    expect not editor.has_quit()
    expect editor.screen()
      .starts_with(" {model.offered_name().title}{if chart == model.saved { " " } else { "*" }}")
  }
}

test "it asks just when work would be lost, and changes only the file that was named" (
  steps: Steps,
) {
  follow(each<Name?>(:a, :other_a, none), steps)
}

test "whatever a save on the way out asks, it goes on just if it succeeds, and just that once" {
  choice =
    Choice.save(Replies { name: each<Name?>(:b, :c, :nowhere, none), answer: each(:yes, :escape) })
  var steps: List<Step> = [:change(:knit), :change(:add_row)]
  if each(false, true) { steps.push(:meddle(:a, :write_notes)) }
  steps.push(each(Step.quit(choice), Step.open(:c, choice)))
  steps.extend([:change(:knit), :save(Replies { name: :c, answer: :yes }), :export(:b, :yes)])
  follow(each<Name?>(:a, none), steps)
}
