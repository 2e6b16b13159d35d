// Ranks the pollen candidates for one mother palm.
import ./fraction { Fraction }
import ./heredity { kinship_parts, scale_for }
import ./inbreeding { Families, is_figure_for }
import ./pedigree { PalmId, Pedigree }

// A pollen palm, and the inbreeding of its offspring by the mother, unless it depends on a loop.
pub data Candidate { palm: PalmId, inbreeding: Fraction? }

// A ranking as it's shown. The state is copied for each key, so its rows are Frozen.
pub data Ranking { mother: PalmId, candidates: Frozen<List<Candidate>>, selected: Size = 0 }

// What a row is ranked by: having a figure, then its exact kinship, and then its id.
spec fn place_of(pedigree: Pedigree, mother: PalmId, row: Candidate) -> (Int, Int, Int) {
  if row.inbreeding is none { return (1, 0, row.palm) }
  (0, kinship_parts(pedigree, mother, row.palm, scale_for(pedigree)), row.palm)
}

// The palms' ids are in the order of their first rows.
fn comes_first(a: Candidate, b: Candidate) -> Bool {
  order = match (a.inbreeding, b.inbreeding) {
    (some(x), some(y)) => x.compare(y)
    (some(_), none) => -1
    (none, some(_)) => 1
    (none, none) => 0
  }

  order < 0 or (order == 0 and a.palm < b.palm)
}

// Returns the candidates, the lowest inbreeding first, and those that have no figure last.
pub fn rank(pedigree: Pedigree, mother: PalmId, edit families: Families) -> List<Candidate> {
  require pedigree.has_figures(mother)
  proved require families.are_right(pedigree)
  claim families.are_right(pedigree)

  // Each candidate is there once, with the figure of its cross, and nothing else is.
  claim result.all_distinct(row => row.palm)
  claim every id in 0..pedigree.palms.size {
    pedigree.is_candidate(id) == result.any(row => row.palm == id)
  }

  claim every row in result {
    row.palm < pedigree.palms.size and is_figure_for(pedigree, mother, row.palm, row.inbreeding)
  }

  claim result.sorted((a, b) => place_of(pedigree, mother, a) < place_of(pedigree, mother, b))

  var candidates = List<Candidate>()
  for palm, inbreeding in take families.with_each(pedigree, mother) {
    if pedigree.is_candidate(palm) { candidates.push(Candidate { palm, inbreeding }) }
  }

  prove every a in candidates {
    every b in candidates {
      comes_first(a, b) == (place_of(pedigree, mother, a) < place_of(pedigree, mother, b))
    }
  } by {
    order_is_exact(pedigree, mother, a, b)
  }

  candidates.sort_with(comes_first)
  candidates
}

proof fn order_is_exact(pedigree: Pedigree, mother: PalmId, a: Candidate, b: Candidate) {
  spec (of_a, of_b) = (place_of(pedigree, mother, a), place_of(pedigree, mother, b))

  require is_figure_for(pedigree, mother, a.palm, a.inbreeding)
  require is_figure_for(pedigree, mother, b.palm, b.inbreeding)

  claim comes_first(a, b) == (of_a < of_b)

  if a.inbreeding is some(x) and b.inbreeding is some(y) {
    fraction.exact_order(x, of_a.1, y, of_b.1, scale_for(pedigree))
  }
}
