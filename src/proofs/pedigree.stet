// Why loops, and only loops, leave palms without a generation.
part of pedigree

spec fn is_in_or_before(generations: [Size?], id: PalmId, latest: Int) -> Bool {
  id < generations.size and generations[id] is some(generation) and generation <= latest
}

pub proof fn ancestors_are_no_later(
  palms: [Palm],
  generations: [Size?],
  palm: PalmId?,
  ancestor: PalmId,
) {
  require parents_come_first(palms, generations)
  claim if palm is none { not is_or_descends_from(palms, palm, ancestor) }
  claim if palm is some(id) and id < palms.size and generations[id] is some(generation) {
    if is_or_descends_from(palms, palm, ancestor) {
      is_in_or_before(generations, ancestor, generation)
    }
  }

  latest = generations.get(palm else 0) else none
  lineage.holds_for_ancestors(
    palms,
    palm,
    ancestor,
    id => is_in_or_before(generations, id, latest else 0),
  )
}

proof fn loops_have_no_generation(palms: [Palm], generations: [Size?], id: PalmId) {
  require parents_come_first(palms, generations)
  claim if is_own_ancestor(palms, id) { generations[id] is none }

  if id < palms.size {
    ancestors_are_no_later(palms, generations, palms[id].seed, id)
    ancestors_are_no_later(palms, generations, palms[id].pollen, id)
  }
}

// A palm that has no generation has a parent that has none. Going back by such parents never ends,
// so it comes to a palm for the second time. It began at `start`, and has come by `passed` to `id`.
proof fn leads_to_a_loop(pedigree: Pedigree, start: PalmId, id: PalmId, passed: [PalmId]) {
  spec palms = pedigree.palms

  require id < palms.size, pedigree.generations[id] is none, is_or_descends_from(palms, start, id)
  require passed.all_distinct(each => each)
  require every each in passed { each < palms.size and lineage.is_ancestor(palms, id, each) }
  decreases max(palms.size - passed.size, 0)

  claim depends_on_loop(palms, start)

  if not passed.has(id) {
    pigeonhole_in_range(passed + [id], each => each, 0, palms.size)
    is_by_seed = due_after(palms[id].seed, pedigree.generations) is none
    parent = (if is_by_seed { palms[id].seed } else { palms[id].pollen }) else 0
    lineage.reaches_parent(palms, start, id, parent)

    // Each palm that's been passed descends from this parent, so meeting one again closes a loop.
    prove every each in passed { lineage.is_ancestor(palms, parent, each) } by {
      // Its line to this parent goes through its seed parent,
      lineage.reaches_parent(palms, palms[each].seed, id, parent)

      // or else through its pollen parent.
      lineage.reaches_parent(palms, palms[each].pollen, id, parent)
    }

    leads_to_a_loop(pedigree, start, parent, passed + [id])
  }
}

// The later of the components of a palm's parents.
spec fn last_component(palm: Palm, components: [u32]) -> Int {
  max(component_at(palm.seed, components), component_at(palm.pollen, components))
}

spec fn component_at(parent: PalmId?, components: [u32]) -> Int {
  if parent is some(id) and id < components.size { Int(components[id]) } else { -1 }
}

// Only the components of palms that have no generation are checked.
spec fn is_in_or_before_component(
  generations: [Size?],
  components: [u32],
  id: PalmId,
  last: Int,
) -> Bool {
  gets_figures(generations, id) or component_at(id, components) <= last
}

// Going back never leads to a later component, so a way back to the same palm stays in one.
proof fn loops_stay_in_a_component(
  palms: [Palm],
  generations: [Size?],
  components: [u32],
  id: PalmId,
) {
  require parents_come_first(palms, generations), components.size == palms.size, id < palms.size
  require every other in 0..palms.size {
    generations[other] is not none or last_component(palms[other], components) <= components[other]
  }

  claim if is_own_ancestor(palms, id) {
    generations[id] is none and last_component(palms[id], components) == components[id]
  }

  loops_have_no_generation(palms, generations, id)
  last = last_component(palms[id], components)
  prove every parent in [palms[id].seed, palms[id].pollen] {
    if is_or_descends_from(palms, parent, id) and generations[id] is none { components[id] <= last }
  } by {
    lineage.holds_for_ancestors(palms, parent, id, other => {
      is_in_or_before_component(generations, components, other, last)
    })
  }
}

// Each palm that's found is a start, or a parent of one that was found earlier.
spec fn is_search_order(palms: [Palm], starts: [PalmId], found: [PalmId]) -> Bool {
  every at, id in found {
    starts.has(id) or any earlier in 0..at { is_parent(palms, id, found[earlier]) }
  }
}

spec fn is_parent(palms: [Palm], parent: PalmId, id: PalmId) -> Bool {
  id < palms.size and (palms[id].seed == parent or palms[id].pollen == parent)
}

proof fn search_finds_only_ancestors(palms: [Palm], starts: [PalmId], found: [PalmId], at: Int) {
  require is_search_order(palms, starts, found), 0 <= at < found.size
  decreases at
  claim is_in_a_lineage(palms, starts, found[at])

  if found[..at].find_where(id => is_parent(palms, found[at], id)) is some(earlier) {
    search_finds_only_ancestors(palms, starts, found, earlier)
    prove every start in starts {
      if is_or_descends_from(palms, start, found[earlier]) {
        is_or_descends_from(palms, start, found[at])
      }
    } by {
      lineage.reaches_parent(palms, start, found[earlier], found[at])
    }
  }
}
