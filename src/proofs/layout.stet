// Why each palm is placed once. A palm is due when the parent that it hangs from is placed, or from
// the start if it hangs from none. A palm that's due is in exactly one task, or is placed already.
part of layout

spec fn one_if(condition: Bool) -> Int {
  if condition { 1 } else { 0 }
}

spec fn is_founder(pedigree: Pedigree, id: PalmId) -> Bool {
  pedigree.palms.get(id) is some(palm) and palm.seed is none and palm.pollen is none
}

// The parent that a palm's family hangs from.
spec fn anchor(pedigree: Pedigree, id: PalmId) -> PalmId? {
  palm = try pedigree.palms.get(id)
  generation = try pedigree.generations[id]
  if palm.seed is some(seed)
      and pedigree.generations.get(seed) is some(some(of_seed))
      and of_seed == generation - 1 {
    palm.seed
  } else {
    palm.pollen
  }
}

// ## The plan: the families, and what hangs from each palm

spec fn Builder.first_of(self, family: Size) -> PalmId {
  siblings = @families.get(family) else return 0
  siblings.members.first() else 0
}

spec fn Builder.anchor_of(self, family: Size) -> PalmId? {
  if family < @families.size { anchor(@pedigree, @first_of(family)) } else { none }
}

spec fn Builder.has_members(self) -> Bool {
  @family_of.size == @pedigree.palms.size
    and (every id in 0..@family_of.size {
      if @family_of[id] is some(family) {
        family < @families.size
          and are_siblings(@pedigree.palms, id, @first_of(family))
          and @request.shows(id)
      }
    })
    and every family, siblings in @families {
      siblings.members.size > 0 and every id: PalmId {
        siblings.members.count_of(id) == one_if(id < @family_of.size and @family_of[id] == family)
      }
    }
}

spec fn Builder.has_offspring(self) -> Bool {
  @offspring.size == @pedigree.palms.size and every id in 0..@offspring.size {
    every family: Size {
      @offspring[id].count_of(family) == one_if(@anchor_of(family) == id)
    }
  }
}

spec fn Builder.has_families(self) -> Bool {
  @has_members() and @has_offspring() and every id in 0..@family_of.size {
    (@family_of[id] is not none) == (@request.shows(id) and not is_founder(@pedigree, id))
  }
}

spec fn Builder.has_same_plan(self, other: Builder) -> Bool {
  identical(@pedigree, other.pedigree)
    and identical(@request, other.request)
    and @families == other.families
    and @offspring == other.offspring
    and @family_of == other.family_of
    and @layout.columns.size == other.layout.columns.size
}

spec fn Builder.is_blank(self) -> Bool {
  count = @pedigree.palms.size
  @families.is_empty()
    and @offspring.size == count
    and @family_of.size == count
    and @layout.places.size == count
    and every id in 0..count {
      @offspring[id].is_empty() and @family_of[id] is none and @layout.places[id] is none
    }
}

// ## The layout so far

spec fn column_for(pedigree: Pedigree, layout: Layout, id: PalmId) -> Int {
  generation = pedigree.generations.get(id) else none
  generation else layout.columns.size - 1
}

spec fn has_columns(pedigree: Pedigree, request: Request, layout: Layout) -> Bool {
  layout.has_generations_in_order() and every id in 0..pedigree.palms.size {
    if request.shows(id) {
      layout.columns.get(column_for(pedigree, layout, id)) is some(column)
        and column.generation == pedigree.generations[id]
    }
  }
}

spec fn Builder.is_sound(self) -> Bool {
  has_columns(@pedigree, @request, @layout)
    and @layout.has_no_palm_twice(@pedigree)
    and @layout.collapses_only_families(@pedigree.palms, @request)
}

spec fn Builder.is_placed(self, id: PalmId) -> Bool { @layout.places.get(id) is some(some(_)) }

// ## The tasks

spec fn Builder.can_place_family(self, column: Size, family: Size) -> Bool {
  family < @families.size and column == column_for(@pedigree, @layout, @first_of(family))
}

spec fn Builder.can_place_spot(self, column: Size, ids: [PalmId]) -> Bool {
  can_share_a_spot(@pedigree.palms, @request, ids) and every id in ids {
    id < @pedigree.palms.size
      and @request.shows(id)
      and column == column_for(@pedigree, @layout, id)
  }
}

spec fn Builder.can_do(self, tasks: [Task]) -> Bool {
  every task in tasks {
    match task {
      :place_family(column, family) => @can_place_family(column, family)
      :place_spot(column, ids) => @can_place_spot(column, ids)
    }
  }
}

spec fn spot_tasks_for(tasks: [Task], id: PalmId) -> Int {
  claim result >= 0

  tasks.sum(task => if task is :place_spot(_, ids) { ids.count_of(id) } else { 0 })
}

spec fn family_tasks_for(tasks: [Task], family: Size?) -> Int {
  claim result >= 0

  tasks.count(task => task is :place_family(_, each) and each == family)
}

// How many times the tasks would place a palm that's in this family.
spec fn tasks_for(tasks: [Task], id: PalmId, family: Size?) -> Int {
  spot_tasks_for(tasks, id) + family_tasks_for(tasks, family)
}

spec fn Builder.is_due(self, id: PalmId) -> Bool {
  @request.shows(id) and if anchor(@pedigree, id) is some(parent) { @is_placed(parent) }
}

spec fn Builder.is_accounted_for(self, tasks: [Task], id: PalmId) -> Bool {
  family = @family_of.get(id) else none
  tasks_for(tasks, id, family) + one_if(@is_placed(id)) == one_if(@is_due(id))
}

// ## Lemmas

// A palm that has a generation hangs from a parent in the one before, unless it's a founder.
proof fn hangs_from_generation_before(pedigree: Pedigree, id: PalmId) {
  require id < pedigree.palms.size

  about anchor(pedigree, id)
  claim if anchor(pedigree, id) is some(parent) {
    parent < pedigree.palms.size
      and pedigree.generations[parent] is some(generation)
      and pedigree.generations[id] == generation + 1
  } else {
    pedigree.generations[id] == if is_founder(pedigree, id) { some(0) } else { none }
  }
}

proof fn siblings_go_together(pedigree: Pedigree, first: PalmId, second: PalmId) {
  require are_siblings(pedigree.palms, first, second)

  about are_siblings(pedigree.palms, first, second)
  claim pedigree.generations[first] == pedigree.generations[second]
  claim anchor(pedigree, first) == anchor(pedigree, second)
}

proof fn all_are_placed(builder: Builder, id: PalmId) {
  spec pedigree = builder.pedigree

  require id < pedigree.palms.size, builder.request.shows_parents(pedigree.palms)
  require every each in 0..pedigree.palms.size { builder.is_accounted_for([], each) }
  decreases pedigree.generations[id] else 0

  claim builder.is_placed(id) == builder.request.shows(id)

  // With no tasks left, a palm is placed if the one that it hangs from is, which is an earlier one.
  hangs_from_generation_before(pedigree, id)
  if anchor(pedigree, id) is some(parent) { all_are_placed(builder, parent) }
}
