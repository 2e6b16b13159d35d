// The dialog that shows the pollen candidates for one mother.
import extra/term_ui as ui
import extra/tui { Style }
import ./crosses { Crosses, Pair }
import ./finder { Outcome }
import ./pair_keys
import ./pedigree { Pedigree }
import ./ranking { Ranking }

const cell_widths = [12, 7, 10]

pub fn show(pedigree: Pedigree, crosses: Crosses, notice: Str, edit ranking: Ranking) -> Outcome {
  var outcome = Outcome.still_open
  (mother, candidates) = (ranking.mother, ranking.candidates)
  ui.dialog("ranking", "Pollen candidates", width: :fixed(76), height: :percent(92), () => {
    ui.text("For {pedigree.palms[mother].name}", style: Style { bold: true })
    ui.row(style: Style { dim: true }, () => {
      ui.column(width: :fill, () => show_row("Pollen parent", ["Inbreeding", "Uses", ""]))
      ui.label(" ")  // above the scroll bar
    })

    ranking.selected = ui.list("candidates", candidates.size, ranking.selected, at => {
      pollen = candidates[at].palm
      figure = candidates[at].inbreeding?.percent() else "no figure"
      listing = if crosses.has(Pair { seed: mother, pollen }) { "✓ listed" } else { "" }
      show_row(pedigree.palms[pollen].name, [figure, "{crosses.uses_of(pollen)}", listing])
    })

    pair = Pair { seed: mother, pollen: candidates[ranking.selected].palm }
    outcome = pair_keys.show(pair, "x lists or removes it", notice)
  })

  outcome
}

// A long name takes more rows.
fn show_row(name: Str, cells: [Str; 3]) {
  ui.row(() => {
    ui.text(name, width: :fill)
    for at, cell in cells {
      ui.label(cell, align: :right, width: :fixed(cell_widths[at]))
    }
  })
}
