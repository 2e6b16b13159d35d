// Why the code's sum is the one in proofs/kinship.stet.
part of inbreeding

pub spec fn Families.are_right(self, pedigree: Pedigree) -> Bool {
  every parents, chance in @by_parents { is_kinship(pedigree, parents.0, parents.1, chance) }
}

// An ancestor's weight, at twice the pedigree's scale.
spec fn weight_parts(pedigree: Pedigree, a: PalmId, b: PalmId, id: PalmId) -> Int {
  parts_through(pedigree.palms, id, a, scale_for(pedigree))
    * parts_through(pedigree.palms, id, b, scale_for(pedigree))
}

spec fn has_weight(pedigree: Pedigree, a: PalmId, b: PalmId, ancestor: Shared) -> Bool {
  heredity.is_by(pedigree, ancestor.palm, scale_for(pedigree))
    and ancestor.weight.is_exactly(
      weight_parts(pedigree, a, b, ancestor.palm),
      2 * scale_for(pedigree),
    )
}

// Each palm that gives something to both is listed once, with its weight.
spec fn are_shared(pedigree: Pedigree, a: PalmId, b: PalmId, ancestors: [Shared]) -> Bool {
  heredity.is_by(pedigree, a, scale_for(pedigree))
    and heredity.is_by(pedigree, b, scale_for(pedigree))
    and ancestors.all_distinct(ancestor => ancestor.palm)
    and (every ancestor in ancestors { has_weight(pedigree, a, b, ancestor) })
    and every id in 0..pedigree.palms.size {
      weight_parts(pedigree, a, b, id) == 0 or ancestors.any(ancestor => ancestor.palm == id)
    }
}

spec fn term_of(pedigree: Pedigree, a: PalmId, b: PalmId, id: Int) -> Int {
  heredity.term(pedigree, id, a, scale_for(pedigree), b, scale_for(pedigree))
}

spec fn terms_of(pedigree: Pedigree, a: PalmId, b: PalmId, ancestors: [Shared]) -> Int {
  ancestors.sum(ancestor => term_of(pedigree, a, b, ancestor.palm))
}

// ## Lemmas

// A palm's ancestors give the same to it as to its offspring by selfing.
proof fn selfing_changes_nothing(pedigree: Pedigree, palm: PalmId) {
  spec scale = scale_for(pedigree)

  require heredity.is_by(pedigree, palm, scale)

  claim every id: PalmId {
    ancestry.parts_given(pedigree, id, palm, palm) == parts_through(pedigree.palms, id, palm, scale)
  } by {
    heredity.rescale_through(pedigree, id, palm, scale - 1, scale)
  }
}

proof fn shares_make_weight(pedigree: Pedigree, x: Contribution, y: Contribution) {
  spec scale = scale_for(pedigree)

  require ancestry.fits(pedigree, x), ancestry.fits(pedigree, y)

  claim if x.share.mul(y.share) returns weight {
    weight.is_exactly(x.share.in_parts(scale) * y.share.in_parts(scale), 2 * scale)
  }

  fraction.exact_in_parts(x.share, scale)
  fraction.exact_product(
    x.share,
    x.share.in_parts(scale),
    scale,
    y.share,
    y.share.in_parts(scale),
    scale,
  )
}

proof fn quarter_is_variance(pedigree: Pedigree, id: PalmId, inbred: Fraction, outbred: Fraction) {
  spec scale = scale_for(pedigree)
  spec palm = pedigree.palms[id]

  require heredity.is_by(pedigree, id, scale), is_kinship(pedigree, palm.seed, palm.pollen, inbred)
  require inbred.complement() == outbred

  claim outbred.half().half().is_exactly(variance_parts(pedigree, id), scale)

  own = kinship_parts(pedigree, palm.seed, palm.pollen, scale - 2)
  heredity.rescale_kinship(pedigree, palm.seed, palm.pollen, scale - 2, scale)
  fraction.exact_coarser(inbred, own, scale, scale - 2)
  fraction.exact_complement(inbred, own, scale - 2)  // The variance is a quarter of this.
  fraction.exact_half(outbred, variance_parts(pedigree, id), scale - 2)
  fraction.exact_half(outbred.half(), variance_parts(pedigree, id), scale - 1)
}

proof fn half_is_kinship(
  pedigree: Pedigree,
  a: PalmId,
  b: PalmId,
  ancestors: [Shared],
  half: Fraction,
) {
  spec scale = scale_for(pedigree)
  spec parts = terms_of(pedigree, a, b, ancestors)

  require are_shared(pedigree, a, b, ancestors)

  require half.is_exactly(parts, 3 * scale + 1)

  claim is_kinship(pedigree, a, b, half.reduced())

  other_terms_are_zero(pedigree, a, b, ancestors, pedigree.palms.size)
  prove parts == heredity.all_terms(pedigree, a, scale, b, scale)
  heredity.terms_add_up_to_kinship(pedigree, a, scale, b, scale)
  reduced_is_kinship(pedigree, a, b, half)
}

proof fn reduced_is_kinship(pedigree: Pedigree, a: PalmId, b: PalmId, half: Fraction) {
  spec scale = scale_for(pedigree)
  spec parts = kinship_parts(pedigree, a, b, 3 * scale + 1)

  require heredity.has_room(pedigree, a, b, scale), half.is_exactly(parts, 3 * scale + 1)

  claim is_kinship(pedigree, a, b, half.reduced())

  heredity.rescale_kinship(pedigree, a, b, scale, 3 * scale + 1)
  fraction.exact_reduced(half, parts, 3 * scale + 1)
  fraction.exact_coarser(half.reduced(), kinship_parts(pedigree, a, b, scale), 3 * scale + 1, scale)
}

spec fn term_below(pedigree: Pedigree, a: PalmId, b: PalmId, id: PalmId, end: Int) -> Int {
  if id < end { term_of(pedigree, a, b, id) } else { 0 }
}

// Among the palms below `end`, the shared ancestors' terms are all that there is to add up.
proof fn other_terms_are_zero(
  pedigree: Pedigree,
  a: PalmId,
  b: PalmId,
  ancestors: [Shared],
  end: Int,
) {
  require are_shared(pedigree, a, b, ancestors), 0 <= end <= pedigree.palms.size
  decreases end
  claim ancestors.sum(ancestor => term_below(pedigree, a, b, ancestor.palm, end))
    == range_list(0, end).sum(id => term_of(pedigree, a, b, id))

  if end > 0 {
    other_terms_are_zero(pedigree, a, b, ancestors, end - 1)
    if ancestors.find_where(ancestor => ancestor.palm == end - 1) is some(at) {
      sum_differs_at(
        ancestors,
        at,
        ancestor => term_below(pedigree, a, b, ancestor.palm, end),
        ancestor => term_below(pedigree, a, b, ancestor.palm, end - 1),
      )
    } else {
      prove term_of(pedigree, a, b, end - 1) == 0
    }
  }
}

// ## One mother and every palm

spec fn are_given_to(pedigree: Pedigree, mother: PalmId, given: Map<PalmId, Fraction>) -> Bool {
  scale = scale_for(pedigree)
  every id in 0..pedigree.palms.size {
    parts_through(pedigree.palms, id, mother, scale) == (given.get(id)?.in_parts(scale) else 0)
      and (given.get(id)?.halvings else 0) <= scale
  }
}

spec fn are_kinships_so_far(pedigree: Pedigree, mother: PalmId, chances: [Fraction?]) -> Bool {
  chances.size == pedigree.palms.size and every id in 0..chances.size {
    chances[id] is none or is_figure_for(pedigree, mother, id, chances[id])
  }
}

// A kinship at the pedigree's own scale is the same one at three times that.
proof fn finer_kinship(pedigree: Pedigree, a: PalmId?, b: PalmId?, chance: Fraction) {
  spec scale = scale_for(pedigree)

  require heredity.has_room(pedigree, a, b, scale), is_kinship(pedigree, a, b, chance)

  claim chance.is_exactly(kinship_parts(pedigree, a, b, 3 * scale), 3 * scale)

  heredity.rescale_kinship(pedigree, a, b, scale, 3 * scale)
  fraction.exact_finer(chance, kinship_parts(pedigree, a, b, scale), scale, 3 * scale)
}

proof fn parents_give_kinship(
  pedigree: Pedigree,
  mother: PalmId,
  id: PalmId,
  by_seed: Fraction,
  by_pollen: Fraction,
  own: Fraction,
  total: Fraction,
  half: Fraction,
) {
  spec scale = scale_for(pedigree)
  spec (seed, pollen) = (pedigree.palms[id].seed, pedigree.palms[id].pollen)
  spec own_parts = parts_through(pedigree.palms, id, mother, scale) * palm_variance(pedigree, id)

  require heredity.is_by(pedigree, mother, scale), heredity.is_by(pedigree, id, scale)
  require is_kinship(pedigree, mother, seed, by_seed),
    is_kinship(pedigree, mother, pollen, by_pollen)
  require own.is_exactly(own_parts, 2 * scale), total == by_seed.add(by_pollen).add(own)
  require half == total.half()

  claim is_kinship(pedigree, mother, id, half.reduced())

  p = kinship_parts(pedigree, mother, seed, 3 * scale)
  q = kinship_parts(pedigree, mother, pollen, 3 * scale)
  r = own_parts * power(2, scale)
  finer_kinship(pedigree, mother, seed, by_seed)
  finer_kinship(pedigree, mother, pollen, by_pollen)
  fraction.exact_finer(own, own_parts, 2 * scale, 3 * scale)
  fraction.exact_sum(by_seed, p, by_pollen, q, 3 * scale)

  // So the three terms add up exactly.
  fraction.exact_sum(by_seed.add(by_pollen), p + q, own, r, 3 * scale)
  fraction.exact_half(total, p + q + r, 3 * scale)
  heredity.kinship_by_parents(pedigree, id, mother)
  reduced_is_kinship(pedigree, mother, id, half)
}
