// The reminders at the foot of the screen, and the full list of keys.
import extra/term_ui as ui
import extra/tui { Run, Style }
import ./chart_view { muted, stitch_style }
import ./stitches { Stitch }

const key_style = Style { color: :cyan, bold: true }

const common_stitches: List<(Stitch, Text)> = [
  (:knit, "knit"),
  (:purl, "purl"),
  (:yarn_over, "yarn over"),
  (:right_decrease, "k2tog"),
  (:left_decrease, "ssk"),
  (:centered_double, "cdd"),
]

const common_commands = [
  ("?", "all keys"),
  ("Enter", "new row"),
  ("u", "undo"),
  ("s", "save"),
  ("O", "open"),
  ("e", "export"),
  ("q", "quit"),
]

const commands = [
  ("arrows", "move; Home End PgUp PgDn"),
  ("12k", "12 knits; counts also move"),
  ("(o/6)", "yarn over, k2tog, 6 times"),
  ("(o/b", "box them; b alone unboxes"),
  ("B", "box all rows as this one"),
  ("Esc", "drop a count or a repeat"),
  ("i", "insert or overwrite"),
  ("Del Bksp", "erase a stitch"),
  ("c", "clear the rest of the row"),
  ("Enter", "add a plain row above"),
  ("d D", "duplicate, delete the row"),
  ("n", "go to the next flagged row"),
  ("f", "flat from RS or WS, round"),
  ("Tab", "hide or show instructions"),
  ("u r", "undo, redo"),
  ("s S", "save, save as"),
  ("O e", "open, export instructions"),
  ("q", "quit"),
]

pub fn reminders() {
  ui.styled_text(
    common_stitches.flat_map(((stitch, title)) => stitch_runs(stitch, title)),
    wraps: false,
  )
  ui.styled_text(common_commands.flat_map(((key, title)) => command_runs(key, title)), wraps: false)
}

pub fn all_keys() {
  ui.row(() => {
    ui.column(width: :fill, () => {
      for stitch in Stitch.all {
        ui.styled_text(stitch_runs(stitch, stitch.title), wraps: false)
      }
    })

    ui.column(width: :fixed(38), () => {
      for (key, title) in commands {
        ui.styled_text(command_runs(key.pad_end(8), title), wraps: false)
      }
    })
  })

  ui.text(" Symbols show the right side. The arrow by a row is the way it's worked.", style: muted)
  ui.text(
    " A [box] is the pattern repeat: \"rep from *\", as often as the width needs.",
    style: muted,
  )
}

fn stitch_runs(stitch: Stitch, title: Str) -> List<Run> {
  [
    Run { text: " {stitch.key} ", style: key_style },
    Run { text: stitch.symbol, style: stitch_style(stitch) },
    Run { text: " {title} " },
  ]
}

fn command_runs(key: Str, title: Str) -> List<Run> {
  [Run { text: " {key} ", style: key_style }, Run { text: "{title} " }]
}
