// The two palms that the breeder has marked, and the ancestry that they light up.
part proofs/marks

import ./lineage { is_or_descends_from, is_shared }
import ./pedigree { PalmId, Pedigree, ancestors_are_no_later, gets_figures }

pub type Mark = a | b

// Both may be on one palm, for a selfing.
pub data Marks { a: PalmId? = none, b: PalmId? = none }

pub fn Marks.palms(self) -> List<PalmId> { [@a, @b].filter_map(palm => palm) }

pub fn Marks.pair(self) -> (PalmId, PalmId)? { (try @a, try @b) }

// Puts the mark on this palm, or takes it off if it's there already.
pub fn Marks.toggle(edit self, mark: Mark, palm: PalmId) {
  edit marked = if mark is :a { @a } else { @b }
  marked = if marked == palm { none } else { palm }
}

pub type Light = line_to(Mark) | shared

pub data Highlight {
  lights: Map<PalmId, Light> = Map(),
  // The shared ancestors, the latest generation first. A marked palm is one if the other is the
  // same palm or descends from it.
  shared: List<PalmId> = [],
}

// Whether both marked palms are this palm or descend from it, in a cross that has figures.
pub spec fn Marks.share(self, pedigree: Pedigree, id: PalmId) -> Bool {
  (some(a), some(b)) = (@a, @b) else return false
  gets_figures(pedigree.generations, a)
    and gets_figures(pedigree.generations, b)
    and is_shared(pedigree.palms, a, b, id)
}

spec fn Marks.is_below_shared(self, pedigree: Pedigree, palm: PalmId?) -> Bool {
  any id: PalmId {
    @share(pedigree, id) and is_or_descends_from(pedigree.palms, palm, id)
  }
}

// The light that a palm should have.
pub spec fn Marks.light_for(self, pedigree: Pedigree, id: PalmId) -> Light? {
  if @share(pedigree, id) { return :shared }
  if @a == id { return :line_to(:a) }
  if @b == id { return :line_to(:b) }
  if @a is not none and @b is not none and not @is_below_shared(pedigree, id) { return none }
  if is_or_descends_from(pedigree.palms, @a, id) { return :line_to(:a) }
  if is_or_descends_from(pedigree.palms, @b, id) { return :line_to(:b) }
  none
}

// Each palm has its light, and the list has each shared ancestor once.
pub spec fn Highlight.is_for(self, marks: Marks, pedigree: Pedigree) -> Bool {
  @shared.all_distinct(id => id) and every id: PalmId {
    @lights.get(id) == marks.light_for(pedigree, id)
      and @shared.has(id) == marks.share(pedigree, id)
  }
}

// One mark lights all of its ancestors. Two light their shared ancestors, and the lines of descent
// from those. If a cross depends on a loop, its ancestry is in doubt, so only the marks are lit.
pub fn Marks.highlight(self, pedigree: Pedigree) -> Highlight {
  claim result.is_for(self, pedigree)

  match (@a, @b) {
    (none, none) => Highlight {}
    (some(a), none) => whole_ancestry(pedigree, a, :a)
    (none, some(b)) => whole_ancestry(pedigree, b, :b)
    (some(a), some(b)) => common_ancestry(pedigree, a, b)
  }
}

fn whole_ancestry(pedigree: Pedigree, palm: PalmId, mark: Mark) -> Highlight {
  claim result.shared.is_empty()
  claim every id: PalmId {
    result.lights.get(id)
      == if is_or_descends_from(pedigree.palms, palm, id) { some(:line_to(mark)) } else { none }
  }

  Highlight {
    lights: Map.of(pedigree.with_ancestors([palm]).keys(), id => (id, Light.line_to(mark))),
  }
}

fn common_ancestry(pedigree: Pedigree, a: PalmId, b: PalmId) -> Highlight {
  claim result.is_for(Marks { a, b }, pedigree)

  has_figures = pedigree.has_figures(a) and pedigree.has_figures(b)
  var highlight = if has_figures { lines_of_descent(pedigree, a, b) } else { Highlight {} }
  proof {
    lineage.is_in_own_lineage(pedigree.palms, a)
    lineage.is_in_own_lineage(pedigree.palms, b)
  }

  _ = highlight.lights.get_or_insert(a, :line_to(:a))
  _ = highlight.lights.get_or_insert(b, :line_to(:b))
  highlight
}

// Lights the shared ancestors, and each palm that's between one of those and a mark.
fn lines_of_descent(pedigree: Pedigree, a: PalmId, b: PalmId) -> Highlight {
  spec marks = Marks { a, b }
  proved require gets_figures(pedigree.generations, a), gets_figures(pedigree.generations, b)
  claim result.shared.all_distinct(id => id)
  claim every id: PalmId {
    result.lights.get(id) == marks.light_on_line(pedigree, id)
      and result.shared.has(id) == marks.share(pedigree, id)
  }

  of_a = pedigree.with_ancestors([a])
  of_b = pedigree.with_ancestors([b])
  prove every id: PalmId {
    if of_a.has(id) or of_b.has(id) { gets_figures(pedigree.generations, id) }
  } by {
    ancestors_are_no_later(pedigree.palms, pedigree.generations, a, id)
    ancestors_are_no_later(pedigree.palms, pedigree.generations, b, id)
  }

  ancestors = parents_first(pedigree, of_a.union(of_b))
  var highlight = Highlight {}
  for at, id in ancestors {
    spec done = ancestors[..at]

    invariant highlight.shared.all_distinct(each => each)
    invariant every each: PalmId {
      highlight.lights.get(each)
          == (if done.has(each) { marks.light_on_line(pedigree, each) } else { none })
        and highlight.shared.has(each) == (done.has(each) and marks.share(pedigree, each))
    }

    proof light_comes_from_parents(pedigree, a, b, id)
    prove every parent in [pedigree.palms[id].seed, pedigree.palms[id].pollen] {
      if parent is some(known) { done.has(known) }
    }

    prove not done.has(id) and ancestors[..=at] == done + [id]
    is_on_line = pedigree.palms[id].parents().any(parent => highlight.lights.has(parent))
    prove is_on_line
      == (marks.is_on_line(pedigree, pedigree.palms[id].seed)
        or marks.is_on_line(pedigree, pedigree.palms[id].pollen))
    prove marks.share(pedigree, id) == (of_a.has(id) and of_b.has(id))
    prove marks.share(pedigree, id) or is_on_line == (marks.light_on_line(pedigree, id) is not none)
    if of_a.has(id) and of_b.has(id) {
      highlight.lights[id] = :shared
      highlight.shared.push(id)
    } else if is_on_line {
      highlight.lights[id] = :line_to(if of_a.has(id) { :a } else { :b })
    }
  }

  highlight.shared.sort_by(id => -generation(pedigree, id))
  highlight
}

fn parents_first(pedigree: Pedigree, palms: Set<PalmId>) -> List<PalmId> {
  proved require every id in palms { gets_figures(pedigree.generations, id) }
  claim result.all_distinct(id => id) and every id: PalmId { result.has(id) == palms.has(id) }
  claim every j in 0..result.size {
    every i in 0..j {
      (pedigree.generations[result[i]] else 0) <= (pedigree.generations[result[j]] else 0)
    }
  }

  palms.keys().sorted_by(id => (generation(pedigree, id), id))
}

fn generation(pedigree: Pedigree, id: PalmId) -> Size {
  pedigree.generations[id] else panic("the ancestors of a palm that has figures have them too")
}
