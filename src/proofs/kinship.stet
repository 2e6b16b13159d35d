// Meuwissen and Luo's theorem, that kinship is a sum with one term for each shared ancestor.
part of heredity

// How much of a palm's makeup is left to chance by this parent, at the pedigree's own scale.
pub spec fn variance_parts(pedigree: Pedigree, parent: PalmId?) -> Int {
  scale = scale_for(pedigree)
  id = parent else return power(2, scale - 1)
  palm = pedigree.palms.get(id) else return 0
  power(2, scale - 2) - kinship_parts(pedigree, palm.seed, palm.pollen, scale - 2)
}

pub spec fn palm_variance(pedigree: Pedigree, id: Int) -> Int {
  palm = pedigree.palms.get(id) else return 0
  variance_parts(pedigree, palm.seed) + variance_parts(pedigree, palm.pollen)
}

// What one ancestor adds for `a` and `b`, whose parts are counted at the scales `m` and `n`.
pub spec fn term(pedigree: Pedigree, id: Int, a: PalmId?, m: Int, b: PalmId?, n: Int) -> Int {
  if not (0 <= id < pedigree.palms.size) { return 0 }
  parts_through(pedigree.palms, id, a, m) * parts_through(pedigree.palms, id, b, n)
    * palm_variance(pedigree, id)
}

pub spec fn all_terms(pedigree: Pedigree, a: PalmId?, m: Int, b: PalmId?, n: Int) -> Int {
  range_list(0, pedigree.palms.size).sum(id => term(pedigree, id, a, m, b, n))
}

// Whether the scale is fine enough to follow both palms back to their founders.
pub spec fn has_room(pedigree: Pedigree, a: PalmId?, b: PalmId?, scale: Int) -> Bool {
  (some(x), some(y)) = (a, b) else return true
  pedigree.generations.get(x) is some(some(of_x))
    and pedigree.generations.get(y) is some(some(of_y))
    and of_x + of_y < scale
}

// A finer scale gives the same kinship, so `kinship_parts` has cut nothing short.
pub proof fn rescale_kinship(pedigree: Pedigree, a: PalmId?, b: PalmId?, from: Int, to: Int) {
  spec palms = pedigree.palms

  require has_room(pedigree, a, b, from), from <= to
  decreases max(from, 0)

  claim kinship_parts(pedigree, a, b, to)
    == kinship_parts(pedigree, a, b, from) * power(2, to - from)

  if a is some(x) and b is some(y) {
    if x == y {
      big.exponents_add(2, from - 1, to - from)
      rescale_kinship(pedigree, palms[x].seed, palms[x].pollen, from - 1, to - 1)
    } else {
      (later, other) = if is_later(pedigree, x, y) { (x, y) } else { (y, x) }
      rescale_kinship(pedigree, palms[later].seed, other, from - 1, to - 1)
      rescale_kinship(pedigree, palms[later].pollen, other, from - 1, to - 1)
    }
  }
}

pub proof fn kinship_is_mutual(pedigree: Pedigree, a: PalmId?, b: PalmId?, scale: Int) {
  claim kinship_parts(pedigree, a, b, scale) == kinship_parts(pedigree, b, a, scale)
}

pub proof fn terms_add_up_to_kinship(pedigree: Pedigree, a: PalmId?, m: Int, b: PalmId?, n: Int) {
  spec palms = pedigree.palms
  spec scale = m + n + scale_for(pedigree) + 1

  require is_by(pedigree, a, m), is_by(pedigree, b, n)
  decreases max(m + 1, 0) + max(n + 1, 0)

  claim all_terms(pedigree, a, m, b, n) == kinship_parts(pedigree, a, b, scale)

  if a is some(x) and b is some(y) {
    if x == y {
      (seed, pollen) = (palms[x].seed, palms[x].pollen)
      terms_of_a_selfing(pedigree, x, m, n)
      terms_add_up_to_kinship(pedigree, seed, m - 1, seed, n - 1)
      terms_add_up_to_kinship(pedigree, seed, m - 1, pollen, n - 1)
      terms_add_up_to_kinship(pedigree, pollen, m - 1, seed, n - 1)
      terms_add_up_to_kinship(pedigree, pollen, m - 1, pollen, n - 1)
      kinship_of_a_selfing(pedigree, x, m + n)
    } else if is_later(pedigree, x, y) {
      terms_of_a_cross(pedigree, x, m, y, n)
      terms_add_up_to_kinship(pedigree, palms[x].seed, m - 1, y, n)
      terms_add_up_to_kinship(pedigree, palms[x].pollen, m - 1, y, n)
    } else {
      terms_are_mutual(pedigree, x, m, y, n)
      terms_of_a_cross(pedigree, y, n, x, m)
      terms_add_up_to_kinship(pedigree, palms[y].seed, n - 1, x, m)
      terms_add_up_to_kinship(pedigree, palms[y].pollen, n - 1, x, m)
    }
  } else {
    sum_bounds(range_list(0, palms.size), id => term(pedigree, id, a, m, b, n), 0, 0)
  }
}

proof fn terms_are_mutual(pedigree: Pedigree, a: PalmId?, m: Int, b: PalmId?, n: Int) {
  claim all_terms(pedigree, a, m, b, n) == all_terms(pedigree, b, n, a, m)
}

// Each way back from the later palm to a shared ancestor goes by one of its parents.
proof fn terms_of_a_cross(pedigree: Pedigree, x: PalmId, m: Int, y: PalmId, n: Int) {
  spec palm = pedigree.palms[x]

  require is_by(pedigree, x, m), is_by(pedigree, y, n), is_later(pedigree, x, y)

  claim all_terms(pedigree, x, m, y, n)
    == all_terms(pedigree, palm.seed, m - 1, y, n) + all_terms(pedigree, palm.pollen, m - 1, y, n)

  none_through_later(pedigree, x, y, n)
  prove every id in 0..pedigree.palms.size {
    term(pedigree, id, x, m, y, n)
      == term(pedigree, id, palm.seed, m - 1, y, n) + term(pedigree, id, palm.pollen, m - 1, y, n)
  }
}

// A palm's own term, and then one for each of the four pairs of its parents.
proof fn terms_of_a_selfing(pedigree: Pedigree, x: PalmId, m: Int, n: Int) {
  spec (seed, pollen) = (pedigree.palms[x].seed, pedigree.palms[x].pollen)
  spec own = power(2, m + n) * palm_variance(pedigree, x)

  require is_by(pedigree, x, m), is_by(pedigree, x, n)

  claim all_terms(pedigree, x, m, x, n)
    == own
      + all_terms(pedigree, seed, m - 1, seed, n - 1)
      + all_terms(pedigree, seed, m - 1, pollen, n - 1)
      + all_terms(pedigree, pollen, m - 1, seed, n - 1)
      + all_terms(pedigree, pollen, m - 1, pollen, n - 1)

  big.exponents_add(2, m, n)
  none_through_later(pedigree, x, seed, m - 1)
  none_through_later(pedigree, x, pollen, m - 1)
  prove term(pedigree, x, x, m, x, n) == own and parents_terms(pedigree, x, x, m, n) == 0
  prove every id in 0..pedigree.palms.size {
    id == x or term(pedigree, id, x, m, x, n) == parents_terms(pedigree, id, x, m, n)
  }

  sum_differs_at(
    range_list(0, pedigree.palms.size),
    x,
    id => term(pedigree, id, x, m, x, n),
    id => parents_terms(pedigree, id, x, m, n),
  )
}

spec fn parents_terms(pedigree: Pedigree, id: Int, x: PalmId, m: Int, n: Int) -> Int {
  palm = pedigree.palms.get(x) else return 0
  term(pedigree, id, palm.seed, m - 1, palm.seed, n - 1)
    + term(pedigree, id, palm.seed, m - 1, palm.pollen, n - 1)
    + term(pedigree, id, palm.pollen, m - 1, palm.seed, n - 1)
    + term(pedigree, id, palm.pollen, m - 1, palm.pollen, n - 1)
}

// A palm's kinship with itself splits in the same way. This is at a scale that's `finer` more.
proof fn kinship_of_a_selfing(pedigree: Pedigree, x: PalmId, finer: Int) {
  spec (seed, pollen) = (pedigree.palms[x].seed, pedigree.palms[x].pollen)
  spec scale = finer + scale_for(pedigree) + 1

  require is_by(pedigree, x, finer)

  claim kinship_parts(pedigree, x, x, scale)
    == power(2, finer) * palm_variance(pedigree, x)
      + kinship_parts(pedigree, seed, seed, scale - 2)
      + kinship_parts(pedigree, seed, pollen, scale - 2)
      + kinship_parts(pedigree, pollen, seed, scale - 2)
      + kinship_parts(pedigree, pollen, pollen, scale - 2)

  variance_is_the_rest(pedigree, seed, finer)
  variance_is_the_rest(pedigree, pollen, finer)
  rescale_kinship(pedigree, seed, pollen, scale - 2, scale - 1)
}

// A parent's variance and half of its kinship with itself come to a half.
proof fn variance_is_the_rest(pedigree: Pedigree, parent: PalmId?, finer: Int) {
  spec scale = scale_for(pedigree)

  require is_by(pedigree, parent, finer), finer >= 0

  claim power(2, finer) * variance_parts(pedigree, parent)
      + kinship_parts(pedigree, parent, parent, finer + scale - 1)
    == power(2, finer + scale - 1)

  big.exponents_add(2, finer, scale - 1)
  if parent is some(id) {
    palm = pedigree.palms[id]
    rescale_kinship(pedigree, palm.seed, palm.pollen, scale - 2, finer + scale - 2)
  }
}

// ## Kinship from a palm's parents

// Whichever palm is the later, x's kinship with y is the mean of its parents', and x's own term.
pub proof fn kinship_by_parents(pedigree: Pedigree, x: PalmId, y: PalmId) {
  spec scale = scale_for(pedigree)
  spec (seed, pollen) = (pedigree.palms[x].seed, pedigree.palms[x].pollen)

  require is_by(pedigree, x, scale), is_by(pedigree, y, scale)

  claim kinship_parts(pedigree, y, x, 3 * scale + 1)
    == kinship_parts(pedigree, y, seed, 3 * scale)
      + kinship_parts(pedigree, y, pollen, 3 * scale)
      + parts_through(pedigree.palms, x, y, scale) * palm_variance(pedigree, x) * power(2, scale)

  terms_by_parents(pedigree, x, scale, y, scale)

  // Each of those three sums is a kinship.
  terms_add_up_to_kinship(pedigree, y, scale, x, scale)
  terms_add_up_to_kinship(pedigree, y, scale, seed, scale - 1)
  terms_add_up_to_kinship(pedigree, y, scale, pollen, scale - 1)
}

proof fn terms_by_parents(pedigree: Pedigree, x: PalmId, m: Int, y: PalmId, n: Int) {
  spec (seed, pollen) = (pedigree.palms[x].seed, pedigree.palms[x].pollen)

  require is_by(pedigree, x, m), m > 0

  claim all_terms(pedigree, y, n, x, m)
    == all_terms(pedigree, y, n, seed, m - 1)
      + all_terms(pedigree, y, n, pollen, m - 1)
      + term(pedigree, x, y, n, x, m)

  none_through_later(pedigree, x, seed, m - 1)
  none_through_later(pedigree, x, pollen, m - 1)

  // Any other ancestor reaches x by one of its parents.
  prove every id in 0..pedigree.palms.size {
    id == x
      or term(pedigree, id, y, n, x, m)
        == term(pedigree, id, y, n, seed, m - 1) + term(pedigree, id, y, n, pollen, m - 1)
  }

  sum_differs_at(
    range_list(0, pedigree.palms.size),
    x,
    id => term(pedigree, id, y, n, x, m),
    id => term(pedigree, id, y, n, seed, m - 1) + term(pedigree, id, y, n, pollen, m - 1),
  )
}

// ## What kinship says of two palms

pub proof fn is_a_chance(pedigree: Pedigree, a: PalmId?, b: PalmId?, scale: Int) {
  decreases max(scale, 0)
  claim 0 <= kinship_parts(pedigree, a, b, scale) < power(2, scale)

  palms = pedigree.palms
  if a is some(x) and b is some(y) and scale > 0 and max(x, y) < palms.size {
    (later, other) = if is_later(pedigree, x, y) { (x, y) } else { (y, x) }
    is_a_chance(pedigree, palms[x].seed, palms[x].pollen, scale - 1)
    is_a_chance(pedigree, palms[later].seed, other, scale - 1)
    is_a_chance(pedigree, palms[later].pollen, other, scale - 1)
  }
}

pub proof fn only_relatives_have_kinship(pedigree: Pedigree, a: PalmId?, b: PalmId?, scale: Int) {
  spec palms = pedigree.palms

  require has_room(pedigree, a, b, scale)
  decreases max(scale, 0)

  claim (kinship_parts(pedigree, a, b, scale) > 0) == are_related(palms, a, b)

  if a is some(x) and b is some(y) {
    (later, other) = if is_later(pedigree, x, y) { (x, y) } else { (y, x) }
    (seed, pollen) = (palms[later].seed, palms[later].pollen)
    if x == y {
      is_a_chance(pedigree, seed, pollen, scale - 1)
    } else {
      only_relatives_have_kinship(pedigree, seed, other, scale - 1)
      only_relatives_have_kinship(pedigree, pollen, other, scale - 1)
      ancestors_are_no_later(palms, pedigree.generations, palms[other].seed, later)
      ancestors_are_no_later(palms, pedigree.generations, palms[other].pollen, later)
      prove every id: PalmId {
        is_shared(palms, a, b, id)
          == (is_shared(palms, seed, other, id) or is_shared(palms, pollen, other, id))
      } by {
        lineage.is_by_a_parent(palms, id, later)
      }
    }
  }
}
