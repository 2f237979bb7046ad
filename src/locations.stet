// Which file a name stands for, and when two paths are one file.
import file_details
import io
import ./storage { Known }

// This keeps the folder, which may be all that tells two files apart.
pub fn name_of(path: Path) -> Text { path.display().trim_prefix("./") }

// A typed name is inside the working folder, unless it's the name of the chart's `own` file.
pub fn typed_path(name: Str, own: Known?) -> Path? {
  if own is some(file) and name == name_of(file.path) { return file.path }
  if name.ends_with("/") { return none }
  folder: Path = "."
  relative = folder.relative_path_of(name) catch _ { return none }

  // A save won't follow a link in a typed name by itself. If this can't either, the name is left as
  // it is, so that using it gives the reason.
  file_details.resolve_inside(folder, relative, :follow) catch _ { folder.inside(relative) }
}

// Whether a write to `path` would take the file at `own`, even if that isn't there yet.
pub fn would_take(path: Path, own: Path) -> Bool {
  // Comparing the files sees through a hard link, but needs them to exist.
  if io.is_same_file(own, path) { return true }

  // Comparing where the names lead works for a file that's missing.
  io.is_within(destination(path), destination(own))
}

// Whether both of those comparisons were made, and each found two files.
pub spec fn were_told_apart(path: Path, own: Path) -> Bool {
  (any io.is_same_file(first, second) returned false {
    first.display() == own.display() and second.display() == path.display()
  })
    and any io.is_within(inner, outer) returned false {
      is_destination(inner, path) and is_destination(outer, own)
    }
}

// Where a save would put the file. `io.is_within` follows links by itself, but not to a file that's
// missing. The result may be anywhere, so it's only for comparing.
fn destination(path: Path) -> Path {
  if io.stat(path) is not none { return path }

  // A save wouldn't follow a link that's denied, such as one into a folder that isn't there.
  file_details.resolve_link(path.any_links()) catch io.Error { reason: :denied, .. } { path }
}

spec fn is_destination(found: Path, path: Path) -> Bool {
  any destination(given) returned place {
    given.display() == path.display() and place.display() == found.display()
  }
}

// Returns what the file at `path` should hold, which is known only if it's the `last` file. A typed
// name is spelled differently from the same one on the command line. If the last file can't be
// looked at, it's taken to be another, so the worst that can follow is a question.
pub fn known_at(path: Path, last: Known?) -> Known {
  known = last else return Known { path }
  is_same = io.is_same_file(known.path, path) catch _ { false }
  if is_same { Known { path, contents: known.contents } } else { Known { path } }
}

// Whether `target` is the file at `path`, and is expected to hold nothing but what was left there.
pub spec fn expects_only(target: Known, path: Path, last: Known?) -> Bool {
  target.path.display() == path.display()
    and (target.contents is none
      or (last is some(known)
        and known.contents == target.contents
        and was_same_file(known.path, path)))
}

spec fn was_same_file(first: Path, second: Path) -> Bool {
  any io.is_same_file(one, other) returned true {
    one.display() == first.display() and other.display() == second.display()
  }
}
