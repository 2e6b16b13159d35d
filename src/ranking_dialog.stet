// The dialog that shows the pollen candidates for one mother.
import extra/term_ui as ui
import extra/tui { Style }
import ./finder { Outcome }
import ./pedigree { Pedigree }
import ./ranking { Ranking }

const figure_width = 12

pub fn show(pedigree: Pedigree, edit ranking: Ranking) -> Outcome {
  var outcome = Outcome.still_open
  (mother, candidates) = (ranking.mother, ranking.candidates)
  ui.dialog("ranking", "Pollen candidates", width: :fixed(76), height: :percent(92), () => {
    ui.text("For {pedigree.palms[mother].name}", style: Style { bold: true })
    ui.row(style: Style { dim: true }, () => {
      ui.column(width: :fill, () => show_row("Pollen parent", "Inbreeding"))
      ui.label(" ")  // above the scroll bar
    })

    ranking.selected = ui.list("candidates", candidates.size, ranking.selected, at => {
      candidate = candidates[at]
      show_row(
        pedigree.palms[candidate.palm].name,
        candidate.inbreeding?.percent() else "no figure",
      )
    })

    ui.label("Enter marks the pair · Esc closes", style: Style { dim: true })
    if ui.is_pressed(:enter) {
      outcome = :chosen_pair(mother, candidates[ranking.selected].palm)
    }

    if ui.is_pressed(:escape) or ui.is_pressed(:char('q')) { outcome = :canceled }
  })

  outcome
}

// A long name takes more rows.
fn show_row(name: Str, figure: Str) {
  ui.row(() => {
    ui.text(name, width: :fill)
    ui.label(figure, align: :right, width: :fixed(figure_width))
  })
}
