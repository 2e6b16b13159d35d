// The palms, their parents and their generations.
//
// A palm has no generation if it's recorded as its own ancestor, or descends from one that is. Only
// a palm that has a generation is given any figures.
part proofs/pedigree

import graph
import ./lineage { depends_on_loop, is_in_a_lineage, is_or_descends_from, is_own_ancestor }

// A palm's position in `Pedigree.palms`.
pub type PalmId = Size

pub type Side = seed | pollen

pub data Palm {
  name: Text,
  // A parent is none if it's unknown. A self-pollinated palm has the same parent twice.
  seed: PalmId? = none,
  pollen: PalmId? = none,
  // Where it's recorded in the file. This is none for a palm that's only named as a parent.
  line: Size? = none,
}

pub fn Palm.parent(self, side: Side) -> PalmId? {
  match side {
    :seed => @seed
    :pollen => @pollen
  }
}

pub fn Palm.is_founder(self) -> Bool { @seed is none and @pollen is none }

// Returns the known parents, without repeating one that pollinated itself.
pub fn Palm.parents(self) -> List<PalmId> {
  claim every id: PalmId { result.has(id) == (@seed == id or @pollen == id) }

  var parents = List<PalmId>()
  if @seed is some(seed) { parents.push(seed) }
  if @pollen is some(pollen) { parents.push_unique(pollen) }
  parents
}

// How a later row of a palm spells its name, where that isn't as its first row does.
pub data Spelling { palm: PalmId, name: Text }

pub type Pedigree {
  pub readonly palms: List<Palm>,
  // Each has the line of the first row that's spelled that way.
  pub readonly other_spellings: Map<Spelling, Size>,
  // The palms whose rows say yes to "pollen candidate". This is none if no table has that column.
  pub readonly named_candidates: Set<PalmId>?,
  // A founder's generation is 0, and any other palm's is one more than its later parent's.
  pub readonly generations: List<Size?>,
  // Each loop is a group of palms that are all recorded as ancestors of one another.
  pub readonly loops: List<List<PalmId>>,
  loop_numbers: Map<PalmId, Size>,
}
  claim parents_are_listed(@palms)
  claim parents_come_first(@palms, @generations)
  claim every id in 0..@palms.size { @generations[id] == due_generation(@palms[id], @generations) }
  claim has_every_loop(@palms, @loops, @loop_numbers)
  claim none_have_generations(@loops, @generations)

pub spec fn parents_are_listed(palms: [Palm]) -> Bool {
  every palm in palms {
    (palm.seed else 0) < palms.size and (palm.pollen else 0) < palms.size
  }
}

// How claims say that a palm has figures. Unlike `Pedigree.has_figures`, which is the code that
// runs, this takes any id, and is false for one that isn't a palm's.
pub spec fn gets_figures(generations: [Size?], id: PalmId) -> Bool {
  id < generations.size and generations[id] is not none
}

pub spec fn comes_before(generations: [Size?], parent: PalmId?, generation: Int) -> Bool {
  id = parent else return true
  id < generations.size and generations[id] is some(earlier) and earlier < generation
}

// If a palm has a generation, each of its known parents has an earlier one.
pub spec fn parents_come_first(palms: [Palm], generations: [Size?]) -> Bool {
  generations.size == palms.size and every id in 0..palms.size {
    if generations[id] is some(generation) {
      comes_before(generations, palms[id].seed, generation)
        and comes_before(generations, palms[id].pollen, generation)
    }
  }
}

// The earliest generation that an offspring of this parent can be in.
pub spec fn due_after(parent: PalmId?, generations: [Size?]) -> Int? {
  id = parent else return 0
  (try try generations.get(id)) + 1
}

// A palm is due a generation unless one of its known parents has none.
pub spec fn due_generation(palm: Palm, generations: [Size?]) -> Int? {
  max(try due_after(palm.seed, generations), try due_after(palm.pollen, generations))
}

spec fn is_listed(id: PalmId, loops: [List<PalmId>], loop_numbers: Map<PalmId, Size>) -> Bool {
  loop_numbers.get(id) is some(number) and number < loops.size and loops[number].has(id)
}

spec fn has_every_loop(palms: [Palm], loops: [List<PalmId>], numbers: Map<PalmId, Size>) -> Bool {
  every id in 0..palms.size {
    if is_own_ancestor(palms, id) { is_listed(id, loops, numbers) }
  }
}

spec fn none_have_generations(loops: [List<PalmId>], generations: [Size?]) -> Bool {
  every members in loops {
    every id in members { id < generations.size and generations[id] is none }
  }
}

pub fn Pedigree.new(
  take palms: List<Palm>,
  take other_spellings: Map<Spelling, Size> = Map(),
  take named_candidates: Set<PalmId>? = none,
) -> Pedigree {
  require palms.all(palm => (palm.seed else 0) < palms.size and (palm.pollen else 0) < palms.size)
  claim result.palms == old palms and result.other_spellings == old other_spellings
  claim result.named_candidates == old named_candidates

  ancestry = graph.Graph.of(palms, (edges, palm) => {
    for parent in palm.parents() { edges.add(parent) }
  })

  // The components come parents first.
  components = ancestry.strongly_connected_components()
  generations = find_generations(palms, components.order)
  (loops, loop_numbers) = find_loops(palms, generations, components.labels)
  Pedigree { palms, other_spellings, named_candidates, generations, loops, loop_numbers }
}

// Returns the loops, and each looped palm's position among them. A parent's component is never
// numbered after its offspring's, so a loop stays within one. The library doesn't prove that, so
// it's checked here.
fn find_loops(
  palms: [Palm],
  generations: [Size?],
  components: [u32],
) -> (List<List<PalmId>>, Map<PalmId, Size>) {
  proved require parents_come_first(palms, generations), components.size == palms.size
  claim has_every_loop(palms, result.0, result.1)
  claim none_have_generations(result.0, generations)

  var loops = List<List<PalmId>>(), loop_numbers = Map<PalmId, Size>()
  var by_component = Map<u32, Size>()
  for id, palm in palms {
    invariant every other in 0..id {
      generations[other] is not none
        or last_component(palms[other], components) < components[other]
        or last_component(palms[other], components) == components[other]
          and is_listed(other, loops, loop_numbers)
    }

    if generations[id] is not none { continue }
    last = max(component_of(palm.seed, components), component_of(palm.pollen, components))
    if last > components[id] { panic("the components come parents first") }
    if last < components[id] { continue }
    number = by_component.get_or_insert(components[id], loops.size)
    if number == loops.size { loops.push([]) }
    loops[number].push(id)
    loop_numbers[id] = number
  }

  prove every id in 0..palms.size {
    if is_own_ancestor(palms, id) { is_listed(id, loops, loop_numbers) }
  } by {
    loops_stay_in_a_component(palms, generations, components, id)
  }

  (loops, loop_numbers)
}

fn component_of(parent: PalmId?, components: [u32]) -> Int { components[parent else return -1] }

// A palm gets a generation only once its parents have theirs, which never happens on a loop.
fn find_generations(palms: [Palm], parents_first: [u32]) -> List<Size?> {
  claim parents_come_first(palms, result)
  claim every id in 0..palms.size { result[id] == due_generation(palms[id], result) }

  var generations = List<Size?>.filled(palms.size, none)
  for id in parents_first { give_generation(palms, id, edit generations) }

  // The library doesn't prove its order, so nobody's figures are withheld on its word alone.
  while first_overlooked(palms, generations) is some(id) {
    give_generation(palms, id, edit generations)
  }

  generations
}

// Each generation that's been given so far is the one that's due.
spec fn are_due(palms: [Palm], generations: [Size?]) -> Bool {
  generations.size == palms.size and every id in 0..palms.size {
    generations[id] is none or generations[id] == due_generation(palms[id], generations)
  }
}

fn give_generation(palms: [Palm], id: PalmId, edit generations: List<Size?>) {
  proved require are_due(palms, generations)
  claim are_due(palms, generations)

  generations[id] = generation_of(palms[id], generations)
}

// Returns a palm that has no generation, though it's due one.
fn first_overlooked(palms: [Palm], generations: [Size?]) -> PalmId? {
  claim if result is none and generations.size == palms.size {
    every id in 0..palms.size {
      generations[id] is not none or due_generation(palms[id], generations) is none
    }
  }

  for id, palm in palms {
    if generations[id] is none and generation_of(palm, generations) is not none { return id }
  }

  none
}

fn generation_of(palm: Palm, generations: [Size?]) -> Size? {
  claim result == due_generation(palm, generations)

  after_seed = try first_generation_after(generations, palm.seed)
  max(after_seed, try first_generation_after(generations, palm.pollen))
}

fn first_generation_after(generations: [Size?], parent: PalmId?) -> Size? {
  id = parent else return 0
  Size((try generations[id]) + 1)
}

// Whether the palm may be ranked as pollen.
pub fn Pedigree.is_candidate(self, id: PalmId) -> Bool {
  if @named_candidates is some(named) { named.has(id) } else { @palms[id].line is not none }
}

pub fn Pedigree.has_figures(self, id: PalmId) -> Bool { @generations[id] is not none }

// Returns the palms that have figures, each after its parents.
pub fn Pedigree.parents_first(self) -> List<PalmId> {
  claim every id: PalmId { result.has(id) == gets_figures(@generations, id) }

  var ids = List.filled_by(@palms.size, id => PalmId(id)).filter(id => @has_figures(id))
  ids.sort_by_int(id => @generations[id] else panic("it has figures"))
  ids
}

// Figures are withheld from the palms that are their own ancestors and from their descendants, and
// from no others.
pub proof fn only_loops_withhold_figures(pedigree: Pedigree, id: PalmId) {
  require id < pedigree.palms.size
  claim pedigree.has_figures(id) == not depends_on_loop(pedigree.palms, id)

  if pedigree.has_figures(id) {
    prove every looped in 0..pedigree.palms.size {
      not (is_own_ancestor(pedigree.palms, looped)
        and is_or_descends_from(pedigree.palms, id, looped))
    } by {
      ancestors_are_no_later(pedigree.palms, pedigree.generations, id, looped)
    }
  } else {
    leads_to_a_loop(pedigree, id, id, [])
  }
}

// Returns a position in `loops`, if the palm is its own ancestor.
pub fn Pedigree.loop_of(self, id: PalmId) -> Size? {
  claim if is_own_ancestor(@palms, id) { result is some(number) and @loops[number].has(id) }

  @loop_numbers.get(id)
}

// If a palm has no figures, returns a palm on a loop that's to blame, which may be itself.
pub fn Pedigree.loop_behind(self, id: PalmId) -> PalmId? {
  var palm = id
  while @loop_of(palm) is none {
    palm = try @palms[palm].parents().first_where(parent => not @has_figures(parent))
  }

  palm
}

// Returns these palms and all of their ancestors, the nearest first.
pub fn Pedigree.with_ancestors(self, palms: [PalmId]) -> Set<PalmId> {
  require palms.all(palm => palm < @palms.size)
  claim every id: PalmId { result.has(id) == is_in_a_lineage(@palms, palms, id) }
  claim lineage.is_inherited(@palms, id => result.has(id))

  found = graph.reachable(palms, id => @palms[id].parents())
  prove every at in 0..found.size { found.keys()[at] < @palms.size }
  prove is_search_order(@palms, palms, found.keys())
  prove every at in 0..found.size { is_in_a_lineage(@palms, palms, found.keys()[at]) } by {
    search_finds_only_ancestors(@palms, palms, found.keys(), at)
  }

  prove every id: PalmId {
    every palm in palms {
      if is_or_descends_from(@palms, palm, id) { found.has(id) }
    }
  } by {
    lineage.holds_for_ancestors(@palms, palm, id, each => found.has(each))
  }

  found
}
