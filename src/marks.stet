// The two palms that the breeder has marked, and the ancestry that they light up.
import ./pedigree { PalmId, Pedigree }

pub type Mark = a | b

// Both may be on one palm, for a selfing.
pub data Marks { a: PalmId? = none, b: PalmId? = none }

pub fn Marks.palms(self) -> List<PalmId> { [@a, @b].filter_map(palm => palm) }

pub fn Marks.pair(self) -> (PalmId, PalmId)? { (try @a, try @b) }

// Puts the mark on this palm, or takes it off if it's there already.
pub fn Marks.toggle(edit self, mark: Mark, palm: PalmId) {
  edit marked = if mark is :a { @a } else { @b }
  marked = if marked == palm { none } else { palm }
}

pub type Light = line_to(Mark) | shared

pub data Highlight {
  lights: Map<PalmId, Light> = Map(),
  // The shared ancestors, the latest generation first. A marked palm is one if the other is the
  // same palm or descends from it.
  shared: List<PalmId> = [],
}

// One mark lights all of its ancestors. Two light their shared ancestors, and the lines of descent
// from those. If a cross depends on a loop, its ancestry is in doubt, so only the marks are lit.
pub fn Marks.highlight(self, pedigree: Pedigree) -> Highlight {
  match (@a, @b) {
    (none, none) => Highlight {}
    (some(a), none) => whole_ancestry(pedigree, a, :a)
    (none, some(b)) => whole_ancestry(pedigree, b, :b)
    (some(a), some(b)) => common_ancestry(pedigree, a, b)
  }
}

fn whole_ancestry(pedigree: Pedigree, palm: PalmId, mark: Mark) -> Highlight {
  Highlight {
    lights: Map.of(pedigree.with_ancestors([palm]).keys(), id => (id, Light.line_to(mark))),
  }
}

fn common_ancestry(pedigree: Pedigree, a: PalmId, b: PalmId) -> Highlight {
  var highlight = Highlight {}
  if pedigree.has_figures(a) and pedigree.has_figures(b) {
    of_a = pedigree.with_ancestors([a])
    of_b = pedigree.with_ancestors([b])
    parents_first = of_a.union(of_b).keys().sorted_by(id => (generation(pedigree, id), id))
    for id in parents_first {
      if of_a.has(id) and of_b.has(id) {
        highlight.lights[id] = :shared
        highlight.shared.push(id)
      } else if pedigree.palms[id].parents().any(parent => highlight.lights.has(parent)) {
        highlight.lights[id] = :line_to(if of_a.has(id) { :a } else { :b })
      }
    }

    highlight.shared.sort_by(id => -generation(pedigree, id))
  }

  _ = highlight.lights.get_or_insert(a, :line_to(:a))
  _ = highlight.lights.get_or_insert(b, :line_to(:b))
  highlight
}

fn generation(pedigree: Pedigree, id: PalmId) -> Size {
  pedigree.generations[id] else panic("the ancestors of a palm that has figures have them too")
}
