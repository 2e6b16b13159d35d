// The dialog that shows the crossing list, and its means beside it.
import extra/term_ui as ui
import extra/tui { Style }
import ./crosses { Crosses, Cross }
import ./finder { Outcome }
import ./list_rows { ListRows }
import ./pair_keys
import ./pedigree { Pedigree }
import ./strip
import ./totals { Totals }

pub fn show(
  pedigree: Pedigree,
  rows: ListRows,
  crosses: Crosses,
  totals: Totals?,
  notice: Str,
  edit selected: Size,
) -> Outcome {
  var outcome = Outcome.still_open
  ui.dialog("crosses", "Crossing list", width: :fixed(80), height: :percent(92), () => {
    ui.row(() => {
      ui.column(width: :fill, () => show_crosses(pedigree, rows, edit selected))
      if not crosses.all.is_empty() {
        ui.separator()
        ui.label(" ")
        strip.show_means(pedigree, crosses.all, totals)
      }
    })

    pair = rows.crosses.all.get(selected)?.pair
    outcome = pair_keys.show(pair, "x removes or puts it back · [ ] scroll", notice)
  })

  outcome
}

fn show_crosses(pedigree: Pedigree, rows: ListRows, edit selected: Size) {
  crosses = rows.crosses.all
  ui.row(style: Style { dim: true }, () => {
    ui.label("Seed × pollen parent", width: :fill)
    ui.label("Inbreeding ")
  })

  if crosses.is_empty() { ui.label("No crosses are listed yet.") }
  selected = ui.list("crosses", crosses.size, selected, at => {
    show_cross(pedigree, crosses[at], rows.removed.has(crosses[at].pair))
  })
}

// Long names take more rows.
fn show_cross(pedigree: Pedigree, cross: Cross, is_removed: Bool) {
  (seed, pollen) = (pedigree.palms[cross.pair.seed], pedigree.palms[cross.pair.pollen])
  ui.row(gap: 1, () => {
    ui.text("{seed.name} × {pollen.name}", width: :fill)
    ui.label(if is_removed { "removed" } else { cross.inbreeding?.percent() else "no figure" })
  })
}
