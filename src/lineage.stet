// What it means to descend from a palm, in the words of the records alone. This is only for claims.
import ./pedigree { Palm, PalmId, Side }

// Whether `ancestor` is the palm itself, or is found by going back through at most `steps` parents.
// An unknown parent, which is none, descends from nobody.
spec fn is_within(palms: [Palm], ancestor: PalmId, palm: PalmId?, steps: Int) -> Bool {
  decreases max(steps, 0)

  id = palm else return false
  id == ancestor
    or (steps > 0
      and id < palms.size
      and (is_within(palms, ancestor, palms[id].seed, steps - 1)
        or is_within(palms, ancestor, palms[id].pollen, steps - 1)))
}

spec data Steps { count: Int }

pub spec fn is_or_descends_from(palms: [Palm], palm: PalmId?, ancestor: PalmId) -> Bool {
  opaque
  any steps: Steps { is_within(palms, ancestor, palm, steps.count) }
}

pub spec fn is_ancestor(palms: [Palm], ancestor: PalmId, id: PalmId) -> Bool {
  id < palms.size
    and (is_or_descends_from(palms, palms[id].seed, ancestor)
      or is_or_descends_from(palms, palms[id].pollen, ancestor))
}

pub spec fn is_own_ancestor(palms: [Palm], id: PalmId) -> Bool { is_ancestor(palms, id, id) }

pub spec fn depends_on_loop(palms: [Palm], id: PalmId) -> Bool {
  any looped in 0..palms.size {
    is_own_ancestor(palms, looped) and is_or_descends_from(palms, id, looped)
  }
}

pub spec fn is_in_a_lineage(palms: [Palm], of: [PalmId], ancestor: PalmId) -> Bool {
  any palm in of { is_or_descends_from(palms, palm, ancestor) }
}

pub spec fn is_shared(palms: [Palm], a: PalmId?, b: PalmId?, ancestor: PalmId) -> Bool {
  is_or_descends_from(palms, a, ancestor) and is_or_descends_from(palms, b, ancestor)
}

pub spec fn are_related(palms: [Palm], a: PalmId?, b: PalmId?) -> Bool {
  any ancestor: PalmId { is_shared(palms, a, b, ancestor) }
}

// The parents of an unknown palm are unknown too.
spec fn parent_of(palms: [Palm], palm: PalmId?, side: Side) -> PalmId? {
  record = try palms.get(try palm)
  if side is :seed { record.seed } else { record.pollen }
}

// How many of the ways to go back by exactly `steps` parents end at a known palm.
pub spec fn known_at(palms: [Palm], palm: PalmId?, steps: Int) -> Int {
  decreases max(steps, 0)

  if palm is none { return 0 }
  if steps <= 0 { return 1 }
  known_at(palms, parent_of(palms, palm, :seed), steps - 1)
    + known_at(palms, parent_of(palms, palm, :pollen), steps - 1)
}

pub spec fn has_every_great_grandparent(palms: [Palm], palm: PalmId) -> Bool {
  every first: Side, second: Side, third: Side {
    parent_of(palms, parent_of(palms, parent_of(palms, palm, first), second), third) is not none
  }
}

// ## Lemmas

proof fn found_within(palms: [Palm], ancestor: PalmId, palm: PalmId?, steps: Steps) {
  claim if is_within(palms, ancestor, palm, steps.count) {
    is_or_descends_from(palms, palm, ancestor)
  }
}

pub proof fn is_in_own_lineage(palms: [Palm], id: PalmId) {
  claim is_or_descends_from(palms, id, id)
}

// Whoever is in a parent's lineage is in its offspring's.
proof fn passes_down(palms: [Palm], ancestor: PalmId, id: PalmId) {
  claim if is_ancestor(palms, ancestor, id) { is_or_descends_from(palms, id, ancestor) }

  if id < palms.size {
    unfold is_or_descends_from(palms, palms[id].seed, ancestor)
    unfold is_or_descends_from(palms, palms[id].pollen, ancestor)
    prove every steps: Steps {
      if is_within(palms, ancestor, palms[id].seed, steps.count)
          or is_within(palms, ancestor, palms[id].pollen, steps.count) {
        is_or_descends_from(palms, id, ancestor)
      }
    } by {
      found_within(palms, ancestor, id, Steps { count: max(steps.count, 0) + 1 })
    }
  }
}

// A palm's lineage is itself and its parents' lineages, and nobody else.
pub proof fn is_by_a_parent(palms: [Palm], ancestor: PalmId, id: PalmId) {
  claim is_or_descends_from(palms, id, ancestor)
    == (id == ancestor or is_ancestor(palms, ancestor, id))

  passes_down(palms, ancestor, id)
}

// If the known parents of each palm that has a property have it too, so do all of its ancestors.
pub proof fn holds_for_ancestors(
  palms: [Palm],
  palm: PalmId?,
  ancestor: PalmId,
  has_property: fn(PalmId) -> Bool,
) {
  require is_inherited(palms, has_property)
  claim if palm is some(id) and has_property(id) and is_or_descends_from(palms, palm, ancestor) {
    has_property(ancestor)
  }

  claim if palm is none { not is_or_descends_from(palms, palm, ancestor) }

  prove every steps: Steps {
    if palm is some(id) and has_property(id) and is_within(palms, ancestor, palm, steps.count) {
      has_property(ancestor)
    }
  } by {
    holds_within(palms, palm, ancestor, steps.count, has_property)
  }
}

pub spec fn is_inherited(palms: [Palm], has_property: fn(PalmId) -> Bool) -> Bool {
  every id in 0..palms.size {
    if has_property(id) {
      (if palms[id].seed is some(seed) { has_property(seed) })
        and if palms[id].pollen is some(pollen) { has_property(pollen) }
    }
  }
}

proof fn holds_within(
  palms: [Palm],
  palm: PalmId?,
  ancestor: PalmId,
  steps: Int,
  has_property: fn(PalmId) -> Bool,
) {
  require is_inherited(palms, has_property)
  decreases max(steps, 0)
  claim if palm is some(id) and has_property(id) and is_within(palms, ancestor, palm, steps) {
    has_property(ancestor)
  }

  if steps > 0 and palm is some(id) and id < palms.size {
    holds_within(palms, palms[id].seed, ancestor, steps - 1, has_property)
    holds_within(palms, palms[id].pollen, ancestor, steps - 1, has_property)
  }
}

// Whoever descends from a palm descends from its parents too.
pub proof fn reaches_parent(palms: [Palm], palm: PalmId?, id: PalmId, parent: PalmId) {
  require id < palms.size, palms[id].seed == parent or palms[id].pollen == parent
  claim if is_or_descends_from(palms, palm, id) { is_or_descends_from(palms, palm, parent) }

  prove every steps: Steps {
    if is_within(palms, id, palm, steps.count) { is_or_descends_from(palms, palm, parent) }
  } by {
    one_step_further(palms, palm, id, parent, steps.count)
  }
}

proof fn one_step_further(palms: [Palm], palm: PalmId?, id: PalmId, parent: PalmId, steps: Int) {
  require id < palms.size, palms[id].seed == parent or palms[id].pollen == parent
  decreases max(steps, 0)
  claim if is_within(palms, id, palm, steps) { is_within(palms, parent, palm, max(steps, 0) + 1) }

  if steps > 0 and palm is some(start) and start < palms.size {
    one_step_further(palms, palms[start].seed, id, parent, steps - 1)
    one_step_further(palms, palms[start].pollen, id, parent, steps - 1)
  }
}
