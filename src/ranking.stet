// Ranks the pollen candidates for one mother palm.
import ./fraction { Fraction }
import ./inbreeding { Families }
import ./pedigree { PalmId, Pedigree }

// A pollen palm, and the inbreeding of its offspring by the mother, unless it depends on a loop.
pub data Candidate { palm: PalmId, inbreeding: Fraction? }

// A ranking as it's shown. The state is copied for each key, so its rows are Frozen.
pub data Ranking { mother: PalmId, candidates: Frozen<List<Candidate>>, selected: Size = 0 }

fn is_lower(first: Fraction?, second: Fraction?) -> Bool {
  chance = first else return false
  other = second else return true
  chance.compare(other) < 0
}

// Returns the candidates, the lowest inbreeding first, and those that have no figure last. Ties
// stay in the order of the palms' ids, which is that of their first rows.
pub fn rank(pedigree: Pedigree, mother: PalmId, edit families: Families) -> List<Candidate> {
  require pedigree.has_figures(mother)
  proved require families.are_right(pedigree)
  claim families.are_right(pedigree)

  var candidates = List<Candidate>()
  for palm, inbreeding in take families.with_each(pedigree, mother) {
    if pedigree.is_candidate(palm) { candidates.push(Candidate { palm, inbreeding }) }
  }

  candidates.sort_with((first, second) => is_lower(first.inbreeding, second.inbreeding))
  candidates
}
