// The list of what looks wrong in the records.
import ./lineage { is_own_ancestor }
import ./pedigree { PalmId, Pedigree, Spelling, gets_figures }

// A parent that has no row is taken as a founder, but it may be a misspelling that hides a kinship.
// Rows that spell a name differently are taken as one palm, but they may be two sibs.
pub type Problem = own_ancestor(PalmId) | other_spelling(Spelling) | no_row(PalmId)

pub fn Problem.palm(self) -> PalmId {
  match self {
    :own_ancestor(palm) | :no_row(palm) => palm
    :other_spelling(spelling) => spelling.palm
  }
}

pub type Problems {
  pub readonly all: List<Problem>,
  // These all count palms.
  pub readonly own_ancestors: Size,
  pub readonly without_figures: Size,
  pub readonly spelled_differently: Size,
  pub readonly without_rows: Size,
}

// Each palm that's its own ancestor is in the report, and is counted for the banner.
pub spec fn Problems.has_every_loop(self, pedigree: Pedigree) -> Bool {
  every id in 0..pedigree.palms.size {
    if is_own_ancestor(pedigree.palms, id) { @all.has(:own_ancestor(id)) and @own_ancestors > 0 }
  }
}

// So is each other spelling.
pub spec fn Problems.has_every_spelling(self, pedigree: Pedigree) -> Bool {
  every spelling, _ in pedigree.other_spellings {
    @all.has(:other_spelling(spelling)) and @spelled_differently > 0
  }
}

pub fn Problems.new(pedigree: Pedigree) -> Problems {
  claim result.has_every_loop(pedigree) and result.has_every_spelling(pedigree)

  // No palm that has figures is reported as its own ancestor.
  claim every problem in result.all {
    if problem is :own_ancestor(id) {
      id < pedigree.palms.size and not gets_figures(pedigree.generations, id)
    }
  }

  var all = pedigree.loops.flat_map(members => members.map(palm => Problem.own_ancestor(palm)))
  own_ancestors = all.size
  for spelling, _ in pedigree.other_spellings { all.push(:other_spelling(spelling)) }
  for id, palm in pedigree.palms {
    if palm.line is none { all.push(:no_row(id)) }
  }

  Problems {
    all,
    own_ancestors,
    without_figures: pedigree.generations.count(each => each is none),
    spelled_differently: Set.of(pedigree.other_spellings.map((spelling, _) => spelling.palm)).size,
    without_rows: all.count(problem => problem is :no_row(_)),
  }
}
