// Slow, plain models that several tests compare with. They have to stay apart from the code that
// they check, so they use nothing of a pedigree but its palms' parents.
import ./ancestry { Source }
import ./gardens { ids_of }
import ./pedigree { PalmId, Pedigree, Side }

// Whether `ancestor` is a parent of `id`, or a parent's parent, and so on.
pub fn is_ancestor(garden: Pedigree, ancestor: PalmId, id: PalmId) -> Bool {
  var found = List<PalmId>(), children: List<PalmId> = [id]
  while children.pop() is some(child) {
    for parent in [garden.palms[child].seed, garden.palms[child].pollen] {
      if parent is some(known) and not found.has(known) {
        found.push(known)
        children.push(known)
      }
    }
  }

  found.has(ancestor)
}

pub fn is_in_lineage(garden: Pedigree, ancestor: PalmId, id: PalmId) -> Bool {
  ancestor == id or is_ancestor(garden, ancestor, id)
}

// The palms that are their own ancestors, among these palms and their ancestors.
pub fn loops_behind(garden: Pedigree, palms: [PalmId]) -> List<PalmId> {
  ids_of(garden).filter(id => {
    is_ancestor(garden, id, id) and palms.any(palm => is_in_lineage(garden, id, palm))
  })
}

// Walks every path back from a palm by itself, and adds up how many of `parts` end at each source.
pub fn follow(garden: Pedigree, id: PalmId, parts: Int, edit totals: Map<Source, Int>) {
  palm = garden.palms[id]
  if palm.seed is none and palm.pollen is none {
    totals.get_or_insert(:founder(id), 0) += parts
    return
  }

  for (side, parent) in [(Side.seed, palm.seed), (Side.pollen, palm.pollen)] {
    if parent is some(known) {
      follow(garden, known, parts / 2, edit totals)
    } else {
      totals.get_or_insert(:unknown_parent(id, side), 0) += parts / 2
    }
  }
}
