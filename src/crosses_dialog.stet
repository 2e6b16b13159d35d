// The dialog that shows the crossing list.
import extra/term_ui as ui
import extra/tui { Style }
import ./crosses { Crosses, Listed }
import ./finder { Outcome }
import ./pedigree { Pedigree }

pub fn show(pedigree: Pedigree, crosses: Crosses, edit selected: Size) -> Outcome {
  var outcome = Outcome.still_open
  ui.dialog("crosses", "Crossing list", width: :fixed(80), height: :percent(92), () => {
    ui.row(style: Style { dim: true }, () => {
      ui.label("Seed × pollen parent", width: :fill)
      ui.label("Inbreeding ")
    })

    if crosses.all.is_empty() { ui.label("No crosses are listed yet.") }
    selected = ui.list("crosses", crosses.all.size, selected, at => {
      show_cross(pedigree, crosses.all[at])
    })

    ui.label("Enter marks the pair · x removes it · Esc closes", style: Style { dim: true })
    if crosses.all.get(selected) is some(cross) {
      if ui.is_pressed(:enter) { outcome = :chosen_pair(cross.pair) }
      if ui.is_pressed(:char('x')) { outcome = :toggled(cross.pair) }
    }

    if ui.is_pressed(:escape) or ui.is_pressed(:char('q')) { outcome = :canceled }
  })

  outcome
}

// Long names take more rows.
fn show_cross(pedigree: Pedigree, cross: Listed) {
  (seed, pollen) = (pedigree.palms[cross.pair.seed], pedigree.palms[cross.pair.pollen])
  ui.row(gap: 1, () => {
    ui.text("{seed.name} × {pollen.name}", width: :fill)
    ui.label(cross.inbreeding?.percent() else "no figure")
  })
}
