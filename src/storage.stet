// Reads and writes files, without replacing anything that the knitter hasn't seen.
import io
import json { Json }
import ./charts { Chart, Knitting }
import ./rows { Row, Span, fits }
import ./stitches { Stitch }

// A file, and what it held when it was last read or written here. That's none if it was missing.
pub data Known { path: Path, contents: Frozen<List<u8>>? = none }

pub data NotAChart { path: Text, reason: Text }

NotAChart is Shown {
  fn text(self) -> Text { "{@path} isn't a chart: {@reason}" }
}

// What a write may replace: just what the file is known to hold, or anything, once she has said so.
pub type MayReplace = only_known | anything

// The file holds something other than what was expected.
pub data WouldReplace {}

// A chart as its file has it. `boxes` has an entry for each row, or is left out if none has a box.
data ChartFile { knitting: Knitting, rows: List<List<Stitch>>, boxes: List<Span?>? = none }
  where rows.size > 0, "a chart needs at least one row",
    boxes_fit(boxes, rows), "a box doesn't fit its row"

fn boxes_fit(boxes: List<Span?>?, rows: [List<Stitch>]) -> Bool {
  listed = boxes else return true
  listed.size == rows.size and every at in 0..rows.size { fits(listed[at], rows[at].size) }
}

ChartFile is Json { is_saved = true }

fn ChartFile.new(chart: Chart) -> ChartFile {
  claim (result.boxes is none) == every row in chart.rows { row.box is none }

  boxes = chart.rows.map(row => row.box)
  ChartFile {
    knitting: chart.knitting,
    rows: chart.rows.map(row => row.stitches),
    boxes: if boxes.all(box => box is none) { none } else { boxes },
  }
}

fn ChartFile.chart(self) -> Chart {
  rows = List.filled_by(@rows.size, at => {
    Frozen.of(Row {
      stitches: @rows[at],
      box: if @boxes is some(boxes) { boxes[at] } else { none },
    })
  })

  Chart { knitting: @knitting, rows }
}

pub fn encode(chart: Chart) -> Text { json.encode(ChartFile(chart)) }

// An unknown field is refused, since the next save would drop it.
fn decode(contents: [u8]) -> Chart { json.decode_strict<ChartFile>(contents).chart() }

pub proof fn reopens_the_same(chart: Chart) { claim decode(encode(chart)) == chart }

pub fn read_chart(path: Path) -> (Chart, Known) {
  claim if succeeds {
    any io.read(from, _) returned contents {
      from.display() == path.display()
        and decode(contents) == result.0
        and result.1.path.display() == path.display()
        and result.1.contents is some(known)
        and known.value == contents
    }
  }

  contents = io.read(path)
  chart = decode(contents) catch e { fail NotAChart { path: path.display(), reason: "{e}" } }
  (chart, Known { path, contents: Frozen.of(contents) })
}

// Writes the whole file or none of it. Unless it may replace anything, it fails if the file holds
// something other than what `target` says.
pub fn write(target: Known, text: Str, may_replace: MayReplace) -> Known {
  claim never uses files except [io.update]
  claim before io.update(path, _, _, _) { path.display() == target.path.display() }
  claim if succeeds { io.update returned _ }
  claim if succeeds {
    result.path.display() == target.path.display()
      and result.contents is some(known)
      and known.value == text.bytes
  }

  io.update(target.path, had => {
    claim if succeeds { result == text.bytes }

    // The only things written over are what the file was known to hold, and the same text again.
    claim fails
      == (may_replace == :only_known
        and had is some(held)
        and held != text.bytes
        and not (target.contents is some(known) and held == known.value))

    is_expected = had is none
      or had == text.bytes
      or (target.contents is some(known) and had == known.value[..])
    if may_replace == :only_known and not is_expected { fail WouldReplace {} }
    copy text.bytes
  })

  Known { path: target.path, contents: Frozen.of(copy text.bytes) }
}

// Most disks allow 255 bytes in a name, and the chart's own may have used them all.
const longest_recovery_stem = 200

// Saves the chart in the working folder under a name that's free, and returns the name.
pub fn save_recovery(stem: Str, chart: Chart) -> Text {
  claim never uses files except [io.save_new]
  claim if succeeds {
    any io.save_new(_, contents, _) returned _ { contents == encode(chart) }
  }

  var attempt = 0
  loop {
    attempt += 1
    name = "{stem.first_bytes(longest_recovery_stem)}.recovered-{attempt}.lace"
    io.save_new("./{name}", encode(chart)) catch io.Error { reason: :exists, .. } { continue }
    return name
  }
}
