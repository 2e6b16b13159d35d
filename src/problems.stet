// The report of what looks wrong in the records.
import extra/term_ui as ui
import extra/tui { Style }
import ./dialog_outcome { Outcome }
import ./lineage { is_own_ancestor }
import ./pedigree { PalmId, Pedigree, Side, Spelling }
import ./styles { warning_style }

// A parent that has no row is taken as a founder, but it may be a misspelling that hides a kinship.
// Rows that spell a name differently are taken as one palm, but they may be two sibs.
type Problem = own_ancestor(PalmId) | other_spelling(Spelling) | no_row(PalmId)

fn Problem.palm(self) -> PalmId {
  match self {
    :own_ancestor(palm) | :no_row(palm) => palm
    :other_spelling(spelling) => spelling.palm
  }
}

pub type Problems {
  all: List<Problem>,
  // These all count palms.
  own_ancestors: Size,
  without_figures: Size,
  spelled_differently: Size,
  without_rows: Size,
}

// Each palm that's its own ancestor is in the report, and is counted for the banner.
pub spec fn Problems.has_every_loop(self, pedigree: Pedigree) -> Bool {
  every id in 0..pedigree.palms.size {
    if is_own_ancestor(pedigree.palms, id) { @all.has(:own_ancestor(id)) and @own_ancestors > 0 }
  }
}

// So is each other spelling.
pub spec fn Problems.has_every_spelling(self, pedigree: Pedigree) -> Bool {
  every spelling, _ in pedigree.other_spellings {
    @all.has(:other_spelling(spelling)) and @spelled_differently > 0
  }
}

pub fn Problems.new(pedigree: Pedigree) -> Problems {
  claim result.has_every_loop(pedigree) and result.has_every_spelling(pedigree)

  // No palm that has figures is reported as its own ancestor.
  claim every problem in result.all {
    if problem is :own_ancestor(id) { pedigree.generations.get(id) is some(none) }
  }

  var all = pedigree.loops.flat_map(members => members.map(palm => Problem.own_ancestor(palm)))
  own_ancestors = all.size
  for spelling, _ in pedigree.other_spellings { all.push(:other_spelling(spelling)) }
  for id, palm in pedigree.palms {
    if palm.line is none { all.push(:no_row(id)) }
  }

  Problems {
    all,
    own_ancestors,
    without_figures: pedigree.generations.count(each => each is none),
    spelled_differently: Set.of(pedigree.other_spellings.map((spelling, _) => spelling.palm)).size,
    without_rows: all.count(problem => problem is :no_row(_)),
  }
}

// Shows a row that stays on the screen, if there's anything to report.
pub fn Problems.show_banner(self) {
  if @own_ancestors > 0 {
    looped = @own_ancestors.with_noun("palm is its own ancestor", "palms are their own ancestors")
    affected = @without_figures.with_noun("has", "have")
    ui.label(" ↻ {looped}, so {affected} no figures. Press ! to see.", style: warning_style)
  } else if not @all.is_empty() {
    parents = @without_rows.with_noun("parent has", "parents have")
    names = @spelled_differently.with_noun("name varies", "names vary")
    warning = match (@without_rows, @spelled_differently) {
      (_, 0) => "{parents} no row in the file"
      (0, _) => "{names} in spelling from row to row"
      else => "{parents} no row, and {names} in spelling"
    }

    ui.label(" {warning}. Press ! to see.")
  }
}

fn describe(pedigree: Pedigree, problem: Problem) -> Text {
  match problem {
    :no_row(id) =>
      "{pedigree.palms[id].name} is named as a parent but has no row, so it's a founder."
    :other_spelling(spelling) => {
      palm = pedigree.palms[spelling.palm]
      first_line = palm.line else panic("a palm that has a later row has a first one")
      other = "{spelling.name} on line {pedigree.other_spellings[spelling]}"
      "{palm.name} on line {first_line} and {other} were taken for one palm."
    }
    :own_ancestor(id) => {
      palm = pedigree.palms[id]
      links = Side.all.filter_map(side => {
        parent = try palm.parent(side)
        if pedigree.loop_of(parent) != pedigree.loop_of(id) { return none }
        "{side.name} parent {pedigree.palms[parent].name}"
      })

      line = palm.line else panic("a palm that has parents has a row")
      "Line {line}: {palm.name} is its own ancestor, through its {links.join(" and its ")}."
    }
  }
}

pub fn Problems.show_report(self, pedigree: Pedigree, edit selected: Size) -> Outcome {
  var outcome = Outcome.still_open
  ui.dialog("problems", "Problems in the records", width: :percent(90), () => {
    if @all.is_empty() { ui.label("None were found.") }
    selected = ui.list("problems", @all.size, selected, height: :at_most(14), at => {
      ui.text(describe(pedigree, @all[at]))
    })

    ui.label("Enter goes to the palm · Esc closes", style: Style { dim: true })
    if ui.is_pressed(:enter) and @all.get(selected) is some(problem) {
      outcome = :chosen(problem.palm())
    }

    if ui.is_pressed(:escape) or ui.is_pressed(:char('!')) or ui.is_pressed(:char('q')) {
      outcome = :canceled
    }
  })

  outcome
}
