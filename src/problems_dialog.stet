// The dialog that lists the problems in the records, and the banner that leads to it.
import extra/term_ui as ui
import extra/tui { Style }
import ./dialog_outcome { Outcome }
import ./pedigree { Pedigree, Side }
import ./problems { Problem, Problems }
import ./styles { warning_style }

// Shows a row that stays on the screen, if there's anything to report.
pub fn show_banner(problems: Problems) {
  if problems.own_ancestors > 0 {
    looped =
      problems.own_ancestors.with_noun("palm is its own ancestor", "palms are their own ancestors")
    affected = problems.without_figures.with_noun("has", "have")
    ui.label(" ↻ {looped}, so {affected} no figures. Press ! to see.", style: warning_style)
  } else if not problems.all.is_empty() {
    parents = problems.without_rows.with_noun("parent has", "parents have")
    names = problems.spelled_differently.with_noun("name varies", "names vary")
    warning = match (problems.without_rows, problems.spelled_differently) {
      (_, 0) => "{parents} no row in the file"
      (0, _) => "{names} in spelling from row to row"
      else => "{parents} no row, and {names} in spelling"
    }

    ui.label(" {warning}. Press ! to see.")
  }
}

fn describe(pedigree: Pedigree, problem: Problem) -> Text {
  match problem {
    :no_row(id) =>
      "{pedigree.palms[id].name} is named as a parent but has no row, so it's a founder."
    :other_spelling(spelling) => {
      palm = pedigree.palms[spelling.palm]
      first_line = palm.line else panic("a palm that has a later row has a first one")
      other = "{spelling.name} on line {pedigree.other_spellings[spelling]}"
      "{palm.name} on line {first_line} and {other} were taken for one palm."
    }
    :own_ancestor(id) => {
      palm = pedigree.palms[id]
      links = Side.all.filter_map(side => {
        parent = try palm.parent(side)
        if pedigree.loop_of(parent) != pedigree.loop_of(id) { return none }
        "{side.name} parent {pedigree.palms[parent].name}"
      })

      line = palm.line else panic("a palm that has parents has a row")
      "Line {line}: {palm.name} is its own ancestor, through its {links.join(" and its ")}."
    }
  }
}

pub fn show(pedigree: Pedigree, problems: Problems, edit selected: Size) -> Outcome {
  var outcome = Outcome.still_open
  ui.dialog("problems", "Problems in the records", width: :percent(90), () => {
    if problems.all.is_empty() { ui.label("None were found.") }
    selected = ui.list("problems", problems.all.size, selected, height: :at_most(14), at => {
      ui.text(describe(pedigree, problems.all[at]))
    })

    ui.label("Enter goes to the palm · Esc closes", style: Style { dim: true })
    if ui.is_pressed(:enter) and problems.all.get(selected) is some(problem) {
      outcome = :chosen(problem.palm())
    }

    if ui.is_pressed(:escape) or ui.is_pressed(:char('!')) or ui.is_pressed(:char('q')) {
      outcome = :canceled
    }
  })

  outcome
}
