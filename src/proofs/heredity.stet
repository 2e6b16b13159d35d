// Lemmas about the chances in heredity.stet.
part of heredity

// Whether the palm is unknown, or has a generation that's no later than `latest`.
pub spec fn is_by(pedigree: Pedigree, palm: PalmId?, latest: Int) -> Bool {
  comes_before(pedigree.generations, palm, latest + 1)
}

// Once every path is followed to its end, a finer scale only multiplies the number of parts.
pub proof fn rescale_through(
  pedigree: Pedigree,
  ancestor: PalmId,
  palm: PalmId?,
  from: Int,
  to: Int,
) {
  spec palms = pedigree.palms

  require is_by(pedigree, palm, from), from <= to
  decreases max(from + 1, 0)

  claim parts_through(palms, ancestor, palm, to)
    == parts_through(palms, ancestor, palm, from) * power(2, to - from)

  if palm is some(id) {
    big.exponents_add(2, from, to - from)
    rescale_through(pedigree, ancestor, palms[id].seed, from - 1, to - 1)
    rescale_through(pedigree, ancestor, palms[id].pollen, from - 1, to - 1)
  }
}

// Genes don't come down through another palm of the same generation, or of a later one.
pub proof fn none_through_later(pedigree: Pedigree, later: PalmId, palm: PalmId?, scale: Int) {
  spec palms = pedigree.palms

  require later < palms.size, palm != later
  require pedigree.generations[later] is some(generation) and is_by(pedigree, palm, generation)
  decreases max(scale, 0)

  claim parts_through(palms, later, palm, scale) == 0

  if scale > 0 and palm is some(id) {
    none_through_later(pedigree, later, palms[id].seed, scale - 1)
    none_through_later(pedigree, later, palms[id].pollen, scale - 1)
  }
}

// The palm at which the records end.
pub spec fn palm_of(source: Source) -> PalmId {
  match source {
    :founder(id) => id
    :unknown_parent(id, _) => id
  }
}

// A founder is the source of all that comes through it, and an unknown parent of half of what comes
// through its offspring.
pub proof fn source_is_behind_its_palm(
  pedigree: Pedigree,
  source: Source,
  palm: PalmId?,
  scale: Int,
) {
  spec palms = pedigree.palms

  require is_by(pedigree, palm, scale - 1)
  decreases max(scale, 0)

  claim parts_from(palms, source, palm, scale)
    == if not is_recorded(palms, source) {
      0
    } else {
      parts_through(
        palms,
        palm_of(source),
        palm,
        if source is :founder(_) { scale } else { scale - 1 },
      )
    }

  if palm is some(id) {
    source_is_behind_its_palm(pedigree, source, palms[id].seed, scale - 1)
    source_is_behind_its_palm(pedigree, source, palms[id].pollen, scale - 1)
    none_through_later(pedigree, id, palms[id].seed, scale - 2)
  }
}
