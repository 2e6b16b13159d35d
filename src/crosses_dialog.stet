// The dialog that shows the crossing list, and its means beside it.
import extra/term_ui as ui
import extra/tui { Style }
import ./crosses { Cross }
import ./dialog_outcome { Outcome }
import ./list_view { ListRows, ListView }
import ./pair_keys
import ./pedigree { Pedigree }
import ./strip

pub fn show(pedigree: Pedigree, notice: Str, edit view: ListView) -> Outcome {
  var outcome = Outcome.still_open
  (rows, means) = (view.rows, view.means)
  ui.dialog("crosses", "Crossing list", width: :fixed(80), height: :percent(92), () => {
    ui.row(() => {
      ui.column(width: :fill, () => show_crosses(pedigree, rows.value, edit view.selected))
      if means.count > 0 {
        ui.separator()
        ui.label(" ")
        strip.show_means(pedigree, means.value)
      }
    })

    pair = rows.crosses.all.get(view.selected)?.pair
    hint = "x removes or puts it back · [ ] scroll"
    outcome = pair_keys.show(pair, hint, notice, chosen => :toggled_row(chosen))
  })

  outcome
}

fn show_crosses(pedigree: Pedigree, rows: ListRows, edit selected: Size) {
  crosses = rows.crosses.all
  ui.row(style: Style { dim: true }, () => {
    ui.label("Seed × pollen parent", width: :fill)
    ui.label("Inbreeding ")
  })

  if crosses.is_empty() { ui.label("No crosses are listed yet.") }
  selected = ui.list("crosses", crosses.size, selected, at => {
    show_cross(pedigree, crosses[at], rows.removed.has(crosses[at].pair))
  })
}

// Long names take more rows.
fn show_cross(pedigree: Pedigree, cross: Cross, is_removed: Bool) {
  (seed, pollen) = (pedigree.palms[cross.pair.seed], pedigree.palms[cross.pair.pollen])
  ui.row(gap: 1, () => {
    ui.text("{seed.name} × {pollen.name}", width: :fill)
    ui.label(if is_removed { "removed" } else { cross.inbreeding?.percent() else "no figure" })
  })
}
