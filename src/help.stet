// The dialog that explains the keys and the map's symbols.
import extra/term_ui as ui
import extra/tui { Style }
import ./dialog_outcome { Outcome }

const keys: List<(Text, Text)> = [
  ("arrows or h j k l", "move the cursor, as do PgUp, PgDn, Home and End"),
  ("the same with Shift", "pan the map"),
  ("-  +", "zoom out and in"),
  ("a  b  c", "mark or unmark (both on one is a selfing); clear"),
  ("f", "show only the marked palms and their ancestors"),
  ("n", "go to the next shared ancestor"),
  ("s  p", "go to the seed or the pollen parent"),
  ("/  !", "find a palm by name; list problems in the records"),
  ("Tab", "strip: offspring, or this palm's own inbreeding"),
  ("[  ]", "scroll the strip"),
  ("r", "rank the pollen candidates for this palm"),
  ("x", "list or unlist A × B, or the row under r or v"),
  ("v", "show the crossing list; start with --list CROSSES"),
  ("Enter  Esc", "under r or v: mark the row's pair, or just close"),
  ("q", "quit"),
]

const legend: List<(Text, Text)> = [
  ("○  ▤  ↻", "a palm, a collapsed family, its own ancestor"),
  ("A  B  ⊗", "the marked palms, and one that has both marks"),
  ("◆  ◐  ◑", "a shared ancestor, on a line to A, on a line to B"),
  ("───  ⠒⠒⠒", "from one parent, and from the one named after ×"),
  ("♀  ♂", "in a heading, the seed or the pollen parent"),
  ("Recorded 11/14", "known parents, grandparents and great-grandparents"),
]

const first_column_width = 21

pub fn show() -> Outcome {
  var outcome = Outcome.still_open
  ui.dialog("help", "Keys and symbols", width: :fixed(76), () => {
    show_rows(keys)
    ui.separator()
    show_rows(legend)
    for key in [tui.Key.escape, :enter, :char('?'), :char('q')] {
      if ui.is_pressed(key) { outcome = :canceled }
    }
  })

  outcome
}

fn show_rows(rows: [(Text, Text)]) {
  for (term, meaning) in rows {
    ui.row(() => {
      ui.label(term, style: Style { bold: true }, width: :fixed(first_column_width))
      ui.label(meaning)
    })
  }
}
