// The last row and the keys that the ranking and the crossing list have in common.
import extra/term_ui as ui
import extra/tui { Style }
import ./crosses { Pair }
import ./dialog_outcome { Outcome }
import ./styles { warning_style }

// Call this inside the dialog. A notice takes the place of the hint, since the screen's own bottom
// row is dimmed meanwhile, and a save that failed mustn't be missed.
pub fn show(selected: Pair?, hint: Str, notice: Str, on_x: fn(Pair) -> Outcome) -> Outcome {
  if notice.is_empty() {
    ui.label("Enter marks the pair · {hint} · Esc closes", style: Style { dim: true })
  } else {
    ui.text(notice, style: warning_style)
  }

  if ui.is_pressed(:escape) or ui.is_pressed(:char('q')) { return :canceled }
  pair = selected else return :still_open
  if ui.is_pressed(:enter) { return :chosen_pair(pair) }
  if ui.is_pressed(:char('x')) { on_x(pair) } else { :still_open }
}
