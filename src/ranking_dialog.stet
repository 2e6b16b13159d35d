// The dialog that shows the pollen candidates for one mother.
import extra/term_ui as ui
import extra/tui { Run, Style }
import ./crosses { Crosses, Pair }
import ./dialog_outcome { Outcome }
import ./pair_keys
import ./pedigree { Pedigree }
import ./ranking { Ranking }
import ./recorded_label

// On 80 columns, these leave 40 for a name, as the map has.
const cell_widths = [11, 9, 6, 9]
const headings: [Str; 4] = ["Inbreeding", "Recorded", "Uses", ""]

pub fn show(pedigree: Pedigree, crosses: Crosses, notice: Str, edit ranking: Ranking) -> Outcome {
  var outcome = Outcome.still_open
  (mother, candidates) = (ranking.mother, ranking.candidates)
  ui.dialog("ranking", "Pollen candidates", width: :fixed(80), height: :percent(92), () => {
    ui.text("For {pedigree.palms[mother].name}", style: Style { bold: true })
    ui.row(style: Style { dim: true }, () => {
      ui.column(width: :fill, () => show_row("Pollen parent", headings.map(text => Run { text })))
      ui.label(" ")  // above the scroll bar
    })

    ranking.selected = ui.list("candidates", candidates.size, ranking.selected, at => {
      pollen = candidates[at].palm
      figure = candidates[at].inbreeding?.percent() else "no figure"
      listing = if crosses.has(Pair { seed: mother, pollen }) { "✓ listed" } else { "" }
      show_row(pedigree.palms[pollen].name, [
        Run { text: figure },
        recorded_label.of(pedigree, pollen) else Run { text: "" },
        Run { text: "{crosses.uses_of(pollen)}" },
        Run { text: listing },
      ])
    })

    pair = Pair { seed: mother, pollen: candidates[ranking.selected].palm }
    hint = "x lists or removes it"
    outcome = pair_keys.show(pair, hint, notice, chosen => :toggled_cross(chosen))
  })

  outcome
}

// A long name takes more rows.
fn show_row(name: Str, cells: [Run]) {
  ui.row(() => {
    ui.text(name, width: :fill)
    for at, cell in cells {
      ui.label(cell.text, style: cell.style, align: :right, width: :fixed(cell_widths[at]))
    }
  })
}
