// The expected inbreeding of a cross, by the method of Meuwissen and Luo (1992).
//
// It's a sum with one term for each shared ancestor, so it never lists paths or pairs of palms, and
// its memory grows only with the number of ancestors.
import ./ancestry { comes_first, contributions }
import ./fraction { Fraction }
import ./pedigree { Palm, PalmId, Pedigree }

// An ancestor of two palms, and the product of its contributions to each.
type Shared { palm: PalmId, weight: Fraction }

// Returns the shared ancestors, parents first. A palm counts among its own ancestors here.
fn shared_ancestors(pedigree: Pedigree, a: PalmId, b: PalmId) -> List<Shared> {
  to_a = contributions(pedigree, a, a)
  to_b = contributions(pedigree, b, b)
  var shared = List<Shared>(), i = 0, j = 0
  while i < to_a.size and j < to_b.size {
    if comes_first(to_a[i], to_b[j]) {
      i += 1
    } else if comes_first(to_b[j], to_a[i]) {
      j += 1
    } else {
      shared.push(Shared { palm: to_a[i].palm, weight: to_a[i].share.mul(to_b[j].share) })
      (i, j) = (i + 1, j + 1)
    }
  }

  shared.reverse()
  shared
}

// The inbreeding that's been worked out so far. Full sibs have the same, so it's kept by parents.
type Families { by_parents: Map<(PalmId, PalmId), Fraction> = Map() }

fn Families.inbreeding_of(self, palm: Palm) -> Fraction {
  (some(seed), some(pollen)) = (palm.seed, palm.pollen) else return fraction.zero()
  @by_parents.get((seed, pollen)) else panic("parents are worked out first")
}

// How much of a palm's makeup is left to chance by one parent (the Mendelian sampling variance).
// An inbred parent leaves less, and an unknown one leaves its whole half.
fn Families.variance_from(self, pedigree: Pedigree, parent: PalmId?) -> Fraction {
  id = parent else return fraction.one().half()
  outbred = @inbreeding_of(pedigree.palms[id]).complement() else panic("a chance is at most one")
  outbred.half().half()
}

fn Families.kinship(self, pedigree: Pedigree, ancestors: [Shared]) -> Fraction {
  var total = fraction.zero()
  for ancestor in ancestors {
    palm = pedigree.palms[ancestor.palm]
    variance = @variance_from(pedigree, palm.seed).add(@variance_from(pedigree, palm.pollen))
    total = total.add(ancestor.weight.mul(variance))
  }

  total.half().reduced()
}

// Returns the chance that both copies of a gene in an offspring of `a` and `b` come from one
// ancestral copy. They're the same palm for a selfing.
pub fn of_offspring(pedigree: Pedigree, a: PalmId, b: PalmId) -> Fraction? {
  claim (result is not none) == (pedigree.has_figures(a) and pedigree.has_figures(b))

  if not (pedigree.has_figures(a) and pedigree.has_figures(b)) { return none }
  ancestors = shared_ancestors(pedigree, a, b)
  var families = Families {}
  for ancestor in ancestors {
    palm = pedigree.palms[ancestor.palm]
    (some(seed), some(pollen)) = (palm.seed, palm.pollen) else continue
    if families.by_parents.has((seed, pollen)) { continue }
    kinship = families.kinship(pedigree, shared_ancestors(pedigree, seed, pollen))
    families.by_parents[(seed, pollen)] = kinship
  }

  families.kinship(pedigree, ancestors)
}
