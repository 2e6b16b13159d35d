// What the figures mean, by Mendel's rule that a gene comes from either parent with equal chances.
// This is only for claims, so it's plain, and would be far too slow to run.
//
// Claims have no fractions, so a chance is a number of parts, of which 2^scale make one. Half of a
// chance is then the same chance at a scale that's one less.
part proofs/heredity, proofs/kinship

import big { power }
import ./ancestry { Source, is_recorded }
import ./lineage { are_related, is_shared }
import ./pedigree { Palm, PalmId, Pedigree, ancestors_are_no_later, comes_before }

// A scale at which every figure in the pedigree is a whole number of parts.
pub spec fn scale_for(pedigree: Pedigree) -> Int {
  opaque

  claim result >= 4
  claim every generation in pedigree.generations { 2 * (generation else 0) + 4 <= result }

  2 * last_generation(pedigree.generations) + 4
}

spec fn last_generation(generations: [Size?]) -> Int {
  claim result >= 0 and every generation in generations { (generation else 0) <= result }

  last = generations.last() else return 0
  max(last_generation(generations[..generations.size - 1]), last else 0)
}

// The chance that a copy of a gene in `palm` came down through `ancestor`, which may be itself.
pub spec fn parts_through(palms: [Palm], ancestor: PalmId, palm: PalmId?, scale: Int) -> Int {
  decreases max(scale, 0)
  claim result >= 0

  id = palm else return 0
  if id == ancestor { return power(2, scale) }
  if scale <= 0 or id >= palms.size { return 0 }
  parts_through(palms, ancestor, palms[id].seed, scale - 1)
    + parts_through(palms, ancestor, palms[id].pollen, scale - 1)
}

// The chance that a copy of a gene in `palm` came from `source`.
pub spec fn parts_from(palms: [Palm], source: Source, palm: PalmId?, scale: Int) -> Int {
  decreases max(scale, 0)

  id = palm else return 0
  if scale <= 0 or id >= palms.size { return 0 }
  (seed, pollen) = (palms[id].seed, palms[id].pollen)
  if seed is none and pollen is none {
    return if source == :founder(id) { power(2, scale) } else { 0 }
  }

  is_own_parent = (seed is none and source == :unknown_parent(id, :seed))
    or (pollen is none and source == :unknown_parent(id, :pollen))
  (if is_own_parent { power(2, scale - 1) } else { 0 })
    + parts_from(palms, source, seed, scale - 1)
    + parts_from(palms, source, pollen, scale - 1)
}

// The chance that a copy of a gene that's drawn from `a`, and one that's drawn from `b`, come from
// one ancestral copy. That's their kinship, and the inbreeding of their offspring.
pub spec fn kinship_parts(pedigree: Pedigree, a: PalmId?, b: PalmId?, scale: Int) -> Int {
  decreases max(scale, 0)

  // An unknown parent is related to nobody.
  (some(x), some(y)) = (a, b) else return 0
  if scale <= 0 or max(x, y) >= pedigree.palms.size { return 0 }

  // Half of the time, one palm gives the same copy twice. Otherwise it gives one from each parent.
  if x == y {
    palm = pedigree.palms[x]
    return power(2, scale - 1) + kinship_parts(pedigree, palm.seed, palm.pollen, scale - 1)
  }

  // The later palm can't be the other's ancestor, so its copy is as if drawn from either parent.
  (later, other) = if is_later(pedigree, x, y) { (x, y) } else { (y, x) }
  kinship_parts(pedigree, pedigree.palms[later].seed, other, scale - 1)
    + kinship_parts(pedigree, pedigree.palms[later].pollen, other, scale - 1)
}

// Within a generation, any order would do.
spec fn is_later(pedigree: Pedigree, x: PalmId, y: PalmId) -> Bool {
  of_x = pedigree.generations.get(x) else none
  of_y = pedigree.generations.get(y) else none
  (of_x else 0, x) > (of_y else 0, y)
}
