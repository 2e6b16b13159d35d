// The expected inbreeding of a cross, by the method of Meuwissen and Luo (1992).
//
// It's a sum with one term for each shared ancestor, so it never lists paths or pairs of palms, and
// its memory grows only with the number of ancestors.
part proofs/inbreeding

import big { power }
import ./ancestry { Contribution, comes_first, contributions }
import ./fraction { Fraction }
import ./heredity { kinship_parts, palm_variance, parts_through, scale_for, variance_parts }
import ./lineage { are_related }
import ./pedigree { Palm, PalmId, Pedigree, gets_figures }

// An ancestor of two palms, and the product of its contributions to each.
type Shared { palm: PalmId, weight: Fraction }

// Returns the shared ancestors, parents first. A palm counts among its own ancestors here.
fn shared_ancestors(pedigree: Pedigree, a: PalmId, b: PalmId) -> List<Shared> {
  claim are_shared(pedigree, a, b, result)

  to_a = contributions(pedigree, a, a)
  to_b = contributions(pedigree, b, b)
  proof {
    selfing_changes_nothing(pedigree, a)
    selfing_changes_nothing(pedigree, b)
  }

  var shared = List<Shared>(), i = 0, j = 0
  while i < to_a.size and j < to_b.size {
    invariant shared.all_distinct(ancestor => ancestor.palm)
    invariant every ancestor in shared {
      has_weight(pedigree, a, b, ancestor) and any done in 0..i { to_a[done].palm == ancestor.palm }
    }

    invariant every x in 0..to_a.size {
      every y in 0..to_b.size {
        if to_a[x].palm == to_b[y].palm and (x < i or y < j) {
          shared.any(ancestor => ancestor.palm == to_a[x].palm)
        }
      }
    }

    if comes_first(to_a[i], to_b[j]) {
      i += 1
    } else if comes_first(to_b[j], to_a[i]) {
      j += 1
    } else {
      proof shares_make_weight(pedigree, to_a[i], to_b[j])
      shared.push(Shared { palm: to_a[i].palm, weight: to_a[i].share.mul(to_b[j].share) })
      (i, j) = (i + 1, j + 1)
    }
  }

  shared.reverse()
  shared
}

// The inbreeding that's been worked out so far. Full sibs have the same, so it's kept by parents.
// In a deep pedigree that's nearly all of the work, so keep one of these to ask about many palms.
pub type Families { by_parents: Map<(PalmId, PalmId), Fraction> = Map() }

pub fn Families.new() -> Families { Families {} }

fn Families.inbreeding_of(self, _pedigree: Pedigree, palm: Palm) -> Fraction {
  proved require @are_right(_pedigree)
  claim is_kinship(_pedigree, palm.seed, palm.pollen, result)

  (some(seed), some(pollen)) = (palm.seed, palm.pollen) else return fraction.zero()
  @by_parents.get((seed, pollen)) else panic("parents are worked out first")
}

// How much of a palm's makeup is left to chance by one parent (the Mendelian sampling variance).
// An inbred parent leaves less, and an unknown one leaves its whole half.
fn Families.variance_from(self, pedigree: Pedigree, parent: PalmId?) -> Fraction {
  spec scale = scale_for(pedigree)
  proved require @are_right(pedigree), heredity.is_by(pedigree, parent, scale)
  claim result.is_exactly(variance_parts(pedigree, parent), scale)

  id = parent else return fraction.one().half()
  inbred = @inbreeding_of(pedigree, pedigree.palms[id])
  outbred = inbred.complement() else panic("a chance is at most one")
  proof quarter_is_variance(pedigree, id, inbred, outbred)
  outbred.half().half()
}

fn Families.variance_of(self, pedigree: Pedigree, id: PalmId) -> Fraction {
  spec scale = scale_for(pedigree)
  proved require @are_right(pedigree), heredity.is_by(pedigree, id, scale)
  claim result.is_exactly(palm_variance(pedigree, id), scale)

  palm = pedigree.palms[id]
  by_seed = @variance_from(pedigree, palm.seed)
  by_pollen = @variance_from(pedigree, palm.pollen)
  spec (p, q) = (variance_parts(pedigree, palm.seed), variance_parts(pedigree, palm.pollen))
  proof fraction.exact_sum(by_seed, p, by_pollen, q, scale)
  by_seed.add(by_pollen)
}

fn Families.kinship(self, pedigree: Pedigree, a: PalmId, b: PalmId) -> Fraction {
  spec scale = scale_for(pedigree)
  proved require @are_right(pedigree)
  claim is_kinship(pedigree, a, b, result)

  ancestors = shared_ancestors(pedigree, a, b)
  var total = fraction.zero()
  for at, ancestor in ancestors {
    spec so_far = terms_of(pedigree, a, b, ancestors[..at])

    invariant total.is_exactly(so_far, 3 * scale)

    variance = @variance_of(pedigree, ancestor.palm)
    term = ancestor.weight.mul(variance)
    proof {
      (p, q) = (weight_parts(pedigree, a, b, ancestor.palm), palm_variance(pedigree, ancestor.palm))
      fraction.exact_product(ancestor.weight, p, 2 * scale, variance, q, scale)
      fraction.exact_sum(total, so_far, term, p * q, 3 * scale)
    }

    total = total.add(term)
  }

  half = total.half()
  proof {
    fraction.exact_half(total, terms_of(pedigree, a, b, ancestors), 3 * scale)
    half_is_kinship(pedigree, a, b, ancestors, half)
  }

  half.reduced()
}

// Works out the inbreeding of each ancestor that the two share, unless it's known already.
fn Families.add_shared(edit self, pedigree: Pedigree, a: PalmId, b: PalmId) {
  proved require @are_right(pedigree)
  claim @are_right(pedigree)

  for ancestor in shared_ancestors(pedigree, a, b) {
    // Each figure that's kept is exact, and so the ones that are worked out from it are too.
    invariant @are_right(pedigree)

    palm = pedigree.palms[ancestor.palm]
    (some(seed), some(pollen)) = (palm.seed, palm.pollen) else continue
    if @by_parents.has((seed, pollen)) { continue }
    kinship = @kinship(pedigree, seed, pollen)
    @by_parents[(seed, pollen)] = kinship
  }
}

// Whether `chance` is exactly the kinship of the two, as heredity.stet defines it.
pub spec fn is_kinship(pedigree: Pedigree, a: PalmId?, b: PalmId?, chance: Fraction) -> Bool {
  chance.is_exactly(kinship_parts(pedigree, a, b, scale_for(pedigree)), scale_for(pedigree))
}

// Whether it's the inbreeding of an offspring of the two, or is rightly withheld.
pub spec fn is_figure_for(pedigree: Pedigree, a: PalmId, b: PalmId, figure: Fraction?) -> Bool {
  has_figures = gets_figures(pedigree.generations, a) and gets_figures(pedigree.generations, b)
  if figure is some(chance) {
    has_figures and is_kinship(pedigree, a, b, chance)
  } else {
    not has_figures
  }
}

// Whether it's the palm's own inbreeding, which is its parents' kinship, or is rightly withheld.
pub spec fn is_own_figure(pedigree: Pedigree, id: PalmId, figure: Fraction?) -> Bool {
  palm = pedigree.palms.get(id) else return false
  (figure is not none) == gets_figures(pedigree.generations, id)
    and if figure is some(chance) { is_kinship(pedigree, palm.seed, palm.pollen, chance) }
}

pub fn Families.of_offspring(edit self, pedigree: Pedigree, a: PalmId, b: PalmId) -> Fraction? {
  proved require @are_right(pedigree)
  claim @are_right(pedigree) and is_figure_for(pedigree, a, b, result)

  if not (pedigree.has_figures(a) and pedigree.has_figures(b)) { return none }
  @add_shared(pedigree, a, b)
  @kinship(pedigree, a, b)
}

// Returns a palm's own inbreeding. An unknown parent is related to nobody.
pub fn Families.of_palm(edit self, pedigree: Pedigree, id: PalmId) -> Fraction? {
  proved require @are_right(pedigree)
  claim @are_right(pedigree) and is_own_figure(pedigree, id, result)

  if not pedigree.has_figures(id) { return none }
  palm = pedigree.palms[id]
  (some(seed), some(pollen)) = (palm.seed, palm.pollen) else return fraction.zero()
  @of_offspring(pedigree, seed, pollen)
}

// Returns the inbreeding of an offspring of `mother` and each palm, in one pass over the pedigree
// (Colleau, 2002). A palm's figure is the mean of its parents', and a term of its own if it's among
// her ancestors.
pub fn Families.with_each(edit self, pedigree: Pedigree, mother: PalmId) -> List<Fraction?> {
  require pedigree.has_figures(mother)
  proved require @are_right(pedigree)
  claim @are_right(pedigree) and result.size == pedigree.palms.size
  claim every id in 0..result.size { is_figure_for(pedigree, mother, id, result[id]) }

  @add_shared(pedigree, mother, mother)
  given = shares_given_to(pedigree, mother)
  order = pedigree.parents_first()
  var chances = List<Fraction?>.filled(pedigree.palms.size, none)
  for at, id in order {
    invariant are_kinships_so_far(pedigree, mother, chances)

    // No palm that has figures is passed over.
    invariant every done in order[..at] { chances[done] is not none }

    by_seed = chance_with(pedigree.palms[id].seed, chances)
    by_pollen = chance_with(pedigree.palms[id].pollen, chances)
    own = @own_term(pedigree, mother, given, id)
    total = by_seed.add(by_pollen).add(own)
    half = total.half()
    proof parents_give_kinship(pedigree, mother, id, by_seed, by_pollen, own, total, half)
    chances[id] = half.reduced()
  }

  chances
}

fn chance_with(parent: PalmId?, chances: [Fraction?]) -> Fraction {
  id = parent else return fraction.zero()
  chances[id] else panic("parents are worked out first")
}

// Returns the share of her genes that came down through each of her ancestors, and through herself.
fn shares_given_to(pedigree: Pedigree, mother: PalmId) -> Map<PalmId, Fraction> {
  claim are_given_to(pedigree, mother, result)

  paths = contributions(pedigree, mother, mother)
  proof selfing_changes_nothing(pedigree, mother)
  Map.of(paths, path => (path.palm, path.share))
}

fn Families.own_term(
  self,
  pedigree: Pedigree,
  _mother: PalmId,
  given: Map<PalmId, Fraction>,
  id: PalmId,
) -> Fraction {
  spec scale = scale_for(pedigree)
  spec through = parts_through(pedigree.palms, id, _mother, scale)
  proved require @are_right(pedigree), heredity.is_by(pedigree, id, scale)
  proved require are_given_to(pedigree, _mother, given)
  claim result.is_exactly(through * palm_variance(pedigree, id), 2 * scale)

  share = given.get(id) else return fraction.zero()
  variance = @variance_of(pedigree, id)
  proof {
    fraction.exact_in_parts(share, scale)
    fraction.exact_product(share, through, scale, variance, palm_variance(pedigree, id), scale)
  }

  share.mul(variance)
}

// Returns the chance that both copies of a gene in an offspring of `a` and `b` come from one
// ancestral copy. They're the same palm for a selfing.
pub fn of_offspring(pedigree: Pedigree, a: PalmId, b: PalmId) -> Fraction? {
  claim (result is not none) == (pedigree.has_figures(a) and pedigree.has_figures(b))
  claim if result is some(chance) { is_kinship(pedigree, a, b, chance) }

  // Relatives are never called unrelated, however distant, nor the reverse. No cross is certain.
  claim if result is some(chance) {
    chance.is_zero() == not are_related(pedigree.palms, a, b)
      and chance.numerator.value() < power(2, chance.halvings)
  }

  var families = Families()
  chance = try families.of_offspring(pedigree, a, b)
  proof {
    scale = scale_for(pedigree)
    heredity.is_a_chance(pedigree, a, b, scale)
    heredity.only_relatives_have_kinship(pedigree, a, b, scale)
  }

  chance
}
