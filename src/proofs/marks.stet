// Why the lights can be passed down from parents to offspring.
part of marks

spec fn Marks.has_in_lineage(self, pedigree: Pedigree, id: PalmId) -> Bool {
  is_or_descends_from(pedigree.palms, @a, id) or is_or_descends_from(pedigree.palms, @b, id)
}

// The light that a palm has for being a shared ancestor, or between one and a mark.
spec fn Marks.light_on_line(self, pedigree: Pedigree, id: PalmId) -> Light? {
  if @share(pedigree, id) { return :shared }
  if not (@has_in_lineage(pedigree, id) and @is_below_shared(pedigree, id)) { return none }
  :line_to(if is_or_descends_from(pedigree.palms, @a, id) { :a } else { :b })
}

spec fn Marks.is_on_line(self, pedigree: Pedigree, palm: PalmId?) -> Bool {
  palm is some(id) and @light_on_line(pedigree, id) is not none
}

proof fn light_comes_from_parents(pedigree: Pedigree, a: PalmId, b: PalmId, id: PalmId) {
  spec marks = Marks { a, b }
  spec palm = pedigree.palms[id]

  require id < pedigree.palms.size, marks.has_in_lineage(pedigree, id)

  claim if palm.seed is some(seed) { marks.has_in_lineage(pedigree, seed) }
  claim if palm.pollen is some(pollen) { marks.has_in_lineage(pedigree, pollen) }
  claim marks.share(pedigree, id)
    or marks.is_below_shared(pedigree, id)
      == (marks.is_on_line(pedigree, palm.seed) or marks.is_on_line(pedigree, palm.pollen))

  if palm.seed is some(seed) {
    lineage.reaches_parent(pedigree.palms, a, id, seed)

    // And likewise from B.
    lineage.reaches_parent(pedigree.palms, b, id, seed)
  }

  // It's the same on the pollen side.
  if palm.pollen is some(pollen) {
    lineage.reaches_parent(pedigree.palms, a, id, pollen)
    lineage.reaches_parent(pedigree.palms, b, id, pollen)
  }

  prove every ancestor: PalmId {
    not is_or_descends_from(pedigree.palms, none, ancestor)
      and is_or_descends_from(pedigree.palms, id, ancestor)
        == (id == ancestor or lineage.is_ancestor(pedigree.palms, ancestor, id))
  }
}
