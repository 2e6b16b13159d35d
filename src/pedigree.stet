// The palms, their parents and their generations.
//
// A palm has no generation if it's recorded as its own ancestor, or descends from one that is. Only
// a palm that has a generation is given any figures.
import graph

// A palm's position in `Pedigree.palms`.
pub type PalmId = Size

pub type Side = seed | pollen

pub data Palm {
  name: Text,
  // A parent is none if it's unknown. A self-pollinated palm has the same parent twice.
  seed: PalmId? = none,
  pollen: PalmId? = none,
  // Where it's recorded in the file. This is none for a palm that's only named as a parent.
  line: Size? = none,
}

pub fn Palm.parent(self, side: Side) -> PalmId? {
  match side {
    :seed => @seed
    :pollen => @pollen
  }
}

pub fn Palm.is_founder(self) -> Bool { @seed is none and @pollen is none }

// Returns the known parents, without repeating one that pollinated itself.
pub fn Palm.parents(self) -> List<PalmId> {
  var parents = List<PalmId>()
  if @seed is some(seed) { parents.push(seed) }
  if @pollen is some(pollen) { parents.push_unique(pollen) }
  parents
}

pub type Pedigree {
  pub readonly palms: List<Palm>,
  // A founder's generation is 0, and any other palm's is one more than its later parent's.
  pub readonly generations: List<Size?>,
  // Each loop is a group of palms that are all recorded as ancestors of one another.
  pub readonly loops: List<List<PalmId>>,
  loop_numbers: Map<PalmId, Size>,
}
  claim parents_come_first(@palms, @generations)

pub spec fn comes_before(generations: [Size?], parent: PalmId?, generation: Int) -> Bool {
  id = parent else return true
  id < generations.size and generations[id] is some(earlier) and earlier < generation
}

// If a palm has a generation, each of its known parents has an earlier one.
pub spec fn parents_come_first(palms: [Palm], generations: [Size?]) -> Bool {
  generations.size == palms.size and every id in 0..palms.size {
    if generations[id] is some(generation) {
      comes_before(generations, palms[id].seed, generation)
        and comes_before(generations, palms[id].pollen, generation)
    }
  }
}

// Every parent has to be a position in `palms`.
pub fn Pedigree.new(take palms: List<Palm>) -> Pedigree {
  ancestry = graph.Graph.of(palms, (edges, palm) => {
    for parent in palm.parents() { edges.add(parent) }
  })

  // The components come parents first.
  components = ancestry.strongly_connected_components()
  var loops = List<List<PalmId>>()
  for component in 0..components.count {
    members = components.members(component)
    if ancestry.is_on_cycle(components, members[0]) {
      loops.push(members.map(member => PalmId(member)).sorted())
    }
  }

  loops.sort()
  var loop_numbers = Map<PalmId, Size>()
  for number, members in loops {
    for member in members { loop_numbers[member] = number }
  }

  generations = find_generations(palms, components.order)
  Pedigree { palms, generations, loops, loop_numbers }
}

// A palm gets a generation only once its parents have theirs, which never happens on a loop.
fn find_generations(palms: [Palm], parents_first: [u32]) -> List<Size?> {
  claim parents_come_first(palms, result)

  var generations = List<Size?>.filled(palms.size, none)
  for id in parents_first {
    if generations[id] is not none { panic("each palm is in one component") }
    after_seed = first_generation_after(generations, palms[id].seed) else continue
    after_pollen = first_generation_after(generations, palms[id].pollen) else continue
    generations[id] = max(after_seed, after_pollen)
  }

  generations
}

fn first_generation_after(generations: [Size?], parent: PalmId?) -> Size? {
  id = parent else return 0
  Size((try generations[id]) + 1)
}

pub fn Pedigree.has_figures(self, id: PalmId) -> Bool { @generations[id] is not none }

// Returns a position in `loops`, if the palm is its own ancestor.
pub fn Pedigree.loop_of(self, id: PalmId) -> Size? { @loop_numbers.get(id) }

// If a palm has no figures, returns a palm on a loop that's to blame, which may be itself.
pub fn Pedigree.loop_behind(self, id: PalmId) -> PalmId? {
  var palm = id
  while @loop_of(palm) is none {
    palm = try @palms[palm].parents().first_where(parent => not @has_figures(parent))
  }

  palm
}

// Returns these palms and all of their ancestors, the nearest first.
pub fn Pedigree.with_ancestors(self, palms: [PalmId]) -> Set<PalmId> {
  graph.reachable(palms, id => @palms[id].parents())
}

// Each palm of `line` is a recorded parent of the one before it.
spec fn is_line_of_ancestors(palms: [Palm], line: [PalmId]) -> Bool {
  (every id in line { id < palms.size }) and every at in 1..line.size {
    palms[line[at - 1]].seed == line[at] or palms[line[at - 1]].pollen == line[at]
  }
}

// Going back from a palm that has figures, by any parents, never comes to the same palm twice.
pub proof fn figures_never_depend_on_a_loop(pedigree: Pedigree, line: [PalmId], i: Size, j: Size) {
  require is_line_of_ancestors(pedigree.palms, line), i < j < line.size
  require pedigree.has_figures(line[0])
  claim line[i] != line[j]

  if i > 0 { generations_fall(pedigree, line, 0, i) }
  generations_fall(pedigree, line, i, j)
}

proof fn generations_fall(pedigree: Pedigree, line: [PalmId], i: Size, j: Size) {
  require is_line_of_ancestors(pedigree.palms, line), i < j < line.size
  decreases j
  claim if pedigree.generations[line[i]] is some(generation) {
    comes_before(pedigree.generations, line[j], generation)
  }

  if i + 1 < j { generations_fall(pedigree, line, i, j - 1) }
}
