// How `contributions` accounts for every part of a gene's descent while it's on its way back.
part of ancestry

spec fn all_fit(pedigree: Pedigree, paths: [Contribution]) -> Bool {
  every path in paths { fits(pedigree, path) }
}

spec fn is_queue(pedigree: Pedigree, waiting: [Contribution]) -> Bool {
  is_heap(waiting, comes_first) and all_fit(pedigree, waiting)
}

spec fn all_come_after(path: Contribution, waiting: [Contribution]) -> Bool {
  every each in waiting { comes_first(path, each) }
}

// ## All the parts

spec fn parts_in(pedigree: Pedigree, waiting: [Contribution]) -> Int {
  waiting.sum(path => path.share.in_parts(scale_for(pedigree)))
}

// The parts of a contribution that come from the palm's unknown parents, if it has any.
spec fn parts_ending_at(pedigree: Pedigree, path: Contribution) -> Int {
  palm = pedigree.palms.get(path.palm) else return 0
  half = path.share.in_parts(scale_for(pedigree) - 1)
  (if palm.seed is none { half } else { 0 }) + (if palm.pollen is none { half } else { 0 })
}

spec fn parts_ended(pedigree: Pedigree, paths: [Contribution]) -> Int {
  paths.sum(path => parts_ending_at(pedigree, path))
}

// ## The parts that go to one palm

// The parts of a path that will come to `id` as it's followed back.
spec fn parts_reaching(pedigree: Pedigree, id: PalmId, path: Contribution) -> Int {
  path.share.numerator.value()
    * parts_through(pedigree.palms, id, path.palm, scale_for(pedigree) - path.share.halvings)
}

spec fn half_reaching(pedigree: Pedigree, id: PalmId, parent: PalmId?, share: Fraction) -> Int {
  share.numerator.value()
    * parts_through(pedigree.palms, id, parent, scale_for(pedigree) - share.halvings - 1)
}

spec fn parts_bound_for(pedigree: Pedigree, id: PalmId, waiting: [Contribution]) -> Int {
  waiting.sum(path => parts_reaching(pedigree, id, path))
}

spec fn parts_at(pedigree: Pedigree, id: PalmId, path: Contribution) -> Int {
  if path.palm == id { path.share.in_parts(scale_for(pedigree)) } else { 0 }
}

spec fn parts_found_at(pedigree: Pedigree, id: PalmId, found: [Contribution]) -> Int {
  found.sum(path => parts_at(pedigree, id, path))
}

// `path` and `rest` have between them all that was waiting `before`.
spec fn is_taken_from(
  pedigree: Pedigree,
  before: [Contribution],
  path: Contribution,
  rest: [Contribution],
) -> Bool {
  fits(pedigree, path)
    and before.any(each => each.palm == path.palm)
    and parts_in(pedigree, rest) + path.share.in_parts(scale_for(pedigree))
      == parts_in(pedigree, before)
    and every id: PalmId {
      parts_bound_for(pedigree, id, rest) + parts_reaching(pedigree, id, path)
        == parts_bound_for(pedigree, id, before)
    }
}

// ## Lemmas

proof fn merging_keeps_parts(
  pedigree: Pedigree,
  first: Contribution,
  second: Contribution,
  merged: Contribution,
) {
  spec scale = scale_for(pedigree)
  spec halvings = merged.share.halvings

  require fits(pedigree, first), fits(pedigree, second)
  require first.palm == merged.palm, second.palm == merged.palm
  require halvings == max(first.share.halvings, second.share.halvings)
  require merged.share.numerator.value()
    == first.share.in_parts(halvings) + second.share.in_parts(halvings)

  claim merged.share.numerator.value() > 0
  claim merged.share.in_parts(scale) == first.share.in_parts(scale) + second.share.in_parts(scale)
  claim every id: PalmId {
    parts_reaching(pedigree, id, merged)
      == parts_reaching(pedigree, id, first) + parts_reaching(pedigree, id, second)
  } by {
    heredity.rescale_through(
      pedigree,
      id,
      merged.palm,
      scale - halvings,
      scale - first.share.halvings,
    )
    heredity.rescale_through(
      pedigree,
      id,
      merged.palm,
      scale - halvings,
      scale - second.share.halvings,
    )
  }

  fraction.rescale(first.share, halvings, scale)
  fraction.rescale(second.share, halvings, scale)
}

proof fn splitting_keeps_parts(pedigree: Pedigree, path: Contribution) {
  spec scale = scale_for(pedigree)
  spec palm = pedigree.palms[path.palm]

  require fits(pedigree, path)

  claim 2 * path.share.in_parts(scale - 1) == path.share.in_parts(scale)
  claim every id: PalmId {
    parts_reaching(pedigree, id, path)
      == parts_at(pedigree, id, path)
        + half_reaching(pedigree, id, palm.seed, path.share)
        + half_reaching(pedigree, id, palm.pollen, path.share)
  }

  heredity.none_through_later(pedigree, path.palm, palm.seed, scale - path.share.halvings - 1)
  heredity.none_through_later(pedigree, path.palm, palm.pollen, scale - path.share.halvings - 1)
}

proof fn each_is_found_once(pedigree: Pedigree, a: PalmId, b: PalmId, found: [Contribution]) {
  require all_fit(pedigree, found), found.strictly_sorted(comes_first)
  require every id: PalmId {
    parts_found_at(pedigree, id, found) == parts_given(pedigree, id, a, b)
  }

  claim are_contributions(pedigree, a, b, found)

  prove every at in 0..found.size {
    parts_found_at(pedigree, found[at].palm, found) == found[at].share.in_parts(scale_for(pedigree))
  }
}

proof fn due_is_what_comes_through(pedigree: Pedigree, source: Source, a: PalmId, b: PalmId) {
  spec scale = scale_for(pedigree)
  spec due = parts_due(pedigree, source, a, b)

  require a < pedigree.palms.size, b < pedigree.palms.size
  require pedigree.has_figures(a), pedigree.has_figures(b)

  claim if is_recorded(pedigree.palms, source) {
    parts_given(pedigree, palm_of(source), a, b)
      == if source is :founder(_) { due } else { 2 * due }
  } else {
    due == 0
  }

  heredity.source_is_behind_its_palm(pedigree, source, a, scale - 1)  // as for b
  heredity.source_is_behind_its_palm(pedigree, source, b, scale - 1)
  heredity.rescale_through(pedigree, palm_of(source), a, scale - 2, scale - 1)
  heredity.rescale_through(pedigree, palm_of(source), b, scale - 2, scale - 1)  // as for a
}
