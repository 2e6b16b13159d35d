// Gives each palm its one place on the map.
//
// There's a column for each generation, and a last one for palms that have none. A family is the
// palms that have the same two parents. It hangs from one of those, in the column before its own,
// so the map is a set of trees whose lines never cross.
part proofs/layout

import ./pedigree { Palm, PalmId, Pedigree, Side, due_generation }

// A family collapses if it's larger than `largest_open_family`.
pub table Zoom | title: Str                 | largest_open_family: Size? | keeps_parents: Bool | shows_names: Bool {
  palms        | "every palm"               | none                       | true                | true
  parents      | "large families collapsed" | 6                          | true                | true
  families     | "all families collapsed"   | 1                          | false               | true
  overview     | "overview"                 | 1                          | false               | false
}

// What's asked of a layout.
pub data Request {
  zoom: Zoom = :palms,
  // These stay out of collapsed families.
  kept: Set<PalmId> = Set(),
  // If this is set, other palms are left off the map. It has to include its own palms' parents.
  only: Set<PalmId>? = none,
}

pub spec fn Request.shows(self, palm: PalmId?) -> Bool {
  (some(id), some(only)) = (palm, @only) else return true
  only.has(id)
}

pub spec fn Request.shows_parents(self, palms: [Palm]) -> Bool {
  every id in 0..palms.size {
    if @shows(id) { @shows(palms[id].seed) and @shows(palms[id].pollen) }
  }
}

// One palm, or the collapsed palms of one family.
pub data Spot { row: Size, palms: List<PalmId> }

pub fn Spot.is_collapsed(self) -> Bool { @palms.size > 1 }

pub data Family {
  // The row of its heading.
  row: Size,
  seed: PalmId?,
  pollen: PalmId?,
  // Which parent it hangs from. That's none in the column that has no generation.
  hangs_from: Side?,
  // Its members are the column's spots from `first_spot` up to `end_spot`.
  first_spot: Size,
  end_spot: Size,
}

pub fn Family.parent(self, side: Side) -> PalmId? {
  if side is :seed { @seed } else { @pollen }
}

// Both lists are in order of their rows.
pub data Column { generation: Size?, spots: List<Spot> = [], families: List<Family> = [] }

// A spot's column, and its position among that column's spots.
pub data Place { column: Size, index: Size }

pub data Layout { columns: List<Column>, places: List<Place?>, rows: Size }

pub fn Layout.spot(self, place: Place) -> read Spot { @columns[place.column].spots[place.index] }

pub fn Layout.place_of(self, palm: PalmId) -> Place {
  @places[palm] else panic("that palm is on the map")
}

// A palm that has a place is there once, in its generation's column, and is in no other spot.
pub spec fn Layout.has_no_palm_twice(self, pedigree: Pedigree) -> Bool {
  @places.size == pedigree.palms.size
    and (every id in 0..@places.size {
      if @places[id] is some(place) {
        place.column < @columns.size
          and @columns[place.column].generation == pedigree.generations[id]
          and place.index < @columns[place.column].spots.size
          and @columns[place.column].spots[place.index].palms.count_of(id) == 1
      }
    })
    and every at, column in @columns {
      every index, spot in column.spots {
        every id in spot.palms {
          @places.get(id) is some(some(place)) and place.column == at and place.index == index
        }
      }
    }
}

pub spec fn Layout.has_generations_in_order(self) -> Bool {
  every at, column in @columns { (column.generation else @columns.size - 1) == at }
}

// A spot has one palm, or else siblings of which none is kept out of its family.
pub spec fn can_share_a_spot(palms: [Palm], request: Request, ids: [PalmId]) -> Bool {
  ids.size == 1
    or (ids.size > 1
      and every id in ids { not request.kept.has(id) and are_siblings(palms, id, ids[0]) })
}

spec fn are_siblings(palms: [Palm], first: PalmId, second: PalmId) -> Bool {
  (some(a), some(b)) = (palms.get(first), palms.get(second)) else return false
  a.seed == b.seed and a.pollen == b.pollen and (a.seed is not none or a.pollen is not none)
}

pub spec fn Layout.collapses_only_families(self, palms: [Palm], request: Request) -> Bool {
  every column in @columns {
    every spot in column.spots { can_share_a_spot(palms, request, spot.palms) }
  }
}

// Every palm that's asked for has a place, and no other does.
pub spec fn Layout.has_every_palm(self, request: Request) -> Bool {
  every id in 0..@places.size { (@places[id] is not none) == request.shows(id) }
}

// A palm that has a generation is to the right of both its parents.
pub proof fn parents_are_to_the_left(pedigree: Pedigree, layout: Layout, id: PalmId, side: Side) {
  require layout.has_no_palm_twice(pedigree), layout.has_generations_in_order()
  require id < pedigree.palms.size, pedigree.has_figures(id)
  claim if pedigree.palms[id].parent(side) is some(parent)
      and layout.places[parent] is some(of_parent)
      and layout.places[id] is some(place) {
    of_parent.column < place.column
  }
}

// A family that has no place yet.
type Siblings { members: List<PalmId>, hangs_from: Side? }

type Task = place_family(column: Size, family: Size) | place_spot(column: Size, palms: List<PalmId>)

type Builder {
  pedigree: read Pedigree,
  request: read Request,
  families: List<Siblings> = [],
  // For each palm, the families that hang from it.
  offspring: List<List<Size>>,
  is_parent: List<Bool>,
  layout: Layout,
  // The first free row of each column.
  next_rows: List<Size>,
  // Each palm's position in `families`. A founder has none, and nor has a palm that isn't shown.
  family_of: ProofOnly<List<Size?>>,
}

pub fn Layout.new(pedigree: Pedigree, request: Request) -> Layout {
  proved require request.shows_parents(pedigree.palms)
  claim result.has_every_palm(request) and result.has_no_palm_twice(pedigree)
  claim result.has_generations_in_order()
    and result.collapses_only_families(pedigree.palms, request)

  count = pedigree.palms.size
  shown = shown_palms(count, request)
  columns = empty_columns(shown.map(id => pedigree.generations[id]))
  var builder = Builder {
    pedigree,
    request,
    offspring: List.filled(count, []),
    is_parent: List.filled(count, false),
    next_rows: List.filled(columns.size, 0),
    layout: Layout { columns, places: List.filled(count, none), rows: 0 },
    family_of: proof_only(pedigree.palms.map(_ => none)),
  }

  prove has_columns(pedigree, request, builder.layout)

  // A stack and not recursion, since the file decides how deep the trees are.
  var tasks = builder.find_roots(shown).reversed()
  while tasks.pop() is some(task) {
    invariant identical(builder.pedigree, pedigree) and identical(builder.request, request)
    invariant builder.has_families() and builder.is_sound() and builder.can_do(tasks)
    invariant every id in 0..count { builder.is_accounted_for(tasks, id) }

    builder.carry_out(task, edit tasks)
  }

  prove every id in 0..count { (builder.layout.places[id] is not none) == request.shows(id) } by {
    all_are_placed(builder, id)
  }

  builder.layout.rows = builder.next_rows.max() else 0
  take builder.layout
}

fn shown_palms(count: Size, request: Request) -> List<PalmId> {
  claim result.all_distinct(id => id)
  claim every id: PalmId { result.has(id) == (id < count and request.shows(id)) }

  List.filled_by(count, id => PalmId(id)).filter(id => request.only?.has(id) else true)
}

// Does the task that was just taken from `tasks`, and adds those that follow from it.
fn Builder.carry_out(edit self, take task: Task, edit tasks: List<Task>) {
  spec before = old tasks + [old task]
  proved require @has_families(), @is_sound(), @can_do(before)
  proved require every id in 0..@pedigree.palms.size { @is_accounted_for(before, id) }
  claim @has_same_plan(old self) and @is_sound() and @can_do(tasks)
  claim every id in 0..@pedigree.palms.size { @is_accounted_for(tasks, id) }

  next = match task {
    :place_family(column, family) => @place_family(column, family)
    :place_spot(column, palms) => {
      prove every id in palms {
        @is_accounted_for(before, id) and spot_tasks_for(before, id) >= palms.count_of(id)
      }

      @place_spot(column, palms)
    }
  }

  prove every id in 0..@pedigree.palms.size {
    tasks_for(next, id, @family_of[id]) + one_if(@is_placed(id)) - one_if(@is_due(id))
      == tasks_for([old task], id, @family_of[id])
        + one_if((old self).is_placed(id))
        - one_if((old self).is_due(id))
  }

  push_tasks(edit tasks, next)
}

// The first of `next` goes on top.
fn push_tasks(edit tasks: List<Task>, next: [Task]) {
  claim tasks == old tasks + next.reversed()
  claim every id: PalmId {
    spot_tasks_for(tasks, id) == spot_tasks_for(old tasks, id) + spot_tasks_for(next, id)
  }

  claim every family: Size? {
    family_tasks_for(tasks, family)
      == family_tasks_for(old tasks, family) + family_tasks_for(next, family)
  }

  tasks.append(next.reversed())
}

fn empty_columns(generations: [Size?]) -> List<Column> {
  claim every at, column in result {
    column.spots.is_empty() and (column.generation else result.size - 1) == at
  }

  claim every generation in generations {
    result.get(generation else result.size - 1) is some(column) and column.generation == generation
  }

  count = generations.filter_map(generation => generation).max().map(last => last + 1) else 0
  var columns = List.filled_by(count, generation => Column { generation })
  if generations.has(none) { columns.push(Column { generation: none }) }
  columns
}

// Sorts the palms into families, and returns the tasks for what hangs from nothing.
fn Builder.find_roots(edit self, shown: [PalmId]) -> List<Task> {
  spec count = (old @pedigree).palms.size
  proved require @is_blank(), shown.all_distinct(id => id)
  proved require every id: PalmId { shown.has(id) == (id < count and @request.shows(id)) }
  claim identical(@pedigree, old @pedigree) and identical(@request, old @request)
  claim identical(@layout, old @layout)
  claim @has_families() and @can_do(result)
  claim every id in 0..count { @is_accounted_for(result, id) }

  var roots = List<Task>(), by_parents = Map<(PalmId?, PalmId?), Size>()
  for at, id in shown {
    spec done = shown[..at]

    invariant @has_members() and @has_offspring() and @can_do(roots)
    invariant every other in 0..count {
      (@family_of[other] is not none) == (done.has(other) and not is_founder(@pedigree, other))
        and spot_tasks_for(roots, other) == one_if(done.has(other) and is_founder(@pedigree, other))
    }

    invariant every family: Size {
      family_tasks_for(roots, family)
        == one_if(family < @families.size and @anchor_of(family) is none)
    }

    invariant every parents, family in by_parents {
      family < @families.size
        and @pedigree.palms.get(@first_of(family)) is some(first)
        and (first.seed, first.pollen) == parents
    }

    palm = @pedigree.palms[id]
    if palm.is_founder() {
      roots.push(:place_spot(0, [id]))
      continue
    }

    family = by_parents.get_or_insert((palm.seed, palm.pollen), @families.size)
    if family == @families.size {
      hangs_from = side_to_hang_from(@pedigree, id)
      @families.push(Siblings { members: [], hangs_from })
      if hangs_from is some(side) and palm.parent(side) is some(parent) {
        @offspring[parent].push(family)
      } else {
        roots.push(:place_family(@layout.columns.size - 1, family))
      }

      for parent in palm.parents() { @is_parent[parent] = true }
    }

    @families[family].members.push(id)
    @family_of = proof_only(@family_of.with_item_at(id, family))
  }

  roots
}

// Returns a parent that's in the generation just before, the seed parent if both are.
fn side_to_hang_from(pedigree: Pedigree, id: PalmId) -> Side? {
  generation = try pedigree.generations[id]
  is_seed_later =
    pedigree.palms[id].seed is some(seed) and pedigree.generations[seed] == generation - 1
  if is_seed_later { :seed } else { :pollen }
}

// Returns the palms of each of a family's spots.
fn Builder.collapse(self, members: [PalmId]) -> List<List<PalmId>> {
  proved require every id in members { are_siblings(@pedigree.palms, id, members[0]) }
  claim every id: PalmId {
    result.sum(palms => palms.count_of(id)) == members.count_of(id)
  }

  claim every palms in result {
    can_share_a_spot(@pedigree.palms, @request, palms) and every id in palms { members.has(id) }
  }

  zoom = @request.zoom
  is_open = members.size <= (zoom.largest_open_family else members.size)
  var spots = List<List<PalmId>>(), rest = List<PalmId>()
  for at, id in members {
    invariant every each: PalmId {
      spots.sum(palms => palms.count_of(each)) + rest.count_of(each) == members[..at].count_of(each)
    }

    invariant every palms in spots { palms.size == 1 and members.has(palms[0]) }
    invariant every each in rest { members.has(each) and not @request.kept.has(each) }

    if is_open or @request.kept.has(id) or (zoom.keeps_parents and @is_parent[id]) {
      spots.push([id])
    } else {
      rest.push(id)
    }
  }

  if not rest.is_empty() { spots.push(rest) }
  spots
}

fn Builder.place_family(edit self, column: Size, family: Size) -> List<Task> {
  proved require @has_families(), @is_sound(), @can_place_family(column, family)
  claim @has_same_plan(old self) and @is_sound() and @can_do(result)
  claim @layout.places == old @layout.places
  claim every id in 0..@family_of.size {
    spot_tasks_for(result, id) == one_if(@family_of[id] == family)
  }

  claim every other: Size { family_tasks_for(result, other) == 0 }

  siblings = @families[family]
  spots = @collapse(siblings.members)
  palm = @pedigree.palms[siblings.members[0]]
  first_spot = @layout.columns[column].spots.size
  @layout.columns[column].families.push(Family {
    row: @next_rows[column],
    seed: palm.seed,
    pollen: palm.pollen,
    hangs_from: siblings.hangs_from,
    first_spot,
    end_spot: first_spot + spots.size,
  })

  if @request.zoom.shows_names { @next_rows[column] += 1 }
  spots.map(palms => Task.place_spot(column, palms))
}

fn Builder.families_below(self, palms: [PalmId]) -> List<Size> {
  proved require @has_families()
  claim every family in result {
    family < @families.size and @anchor_of(family) is some(id) and palms.has(id)
  }

  claim every family in 0..@families.size {
    result.count_of(family) == if @anchor_of(family) is some(id) { palms.count_of(id) } else { 0 }
  }

  var families = List<Size>()
  for at, parent in palms {
    invariant every family: Size {
      families.count_of(family)
        == if @anchor_of(family) is some(id) { palms[..at].count_of(id) } else { 0 }
    }

    families.extend(@offspring[parent])
  }

  families
}

// A parent is level with the heading of its first family, so it waits for room in both columns.
fn Builder.place_spot(edit self, column: Size, take palms: List<PalmId>) -> List<Task> {
  spec ids = old palms
  proved require @has_families(), @is_sound(), @can_place_spot(column, ids)
  proved require every id in ids { ids.count_of(id) == 1 and @layout.places[id] is none }
  claim @has_same_plan(old self) and @is_sound() and @can_do(result)
  claim every id in 0..@layout.places.size {
    @is_placed(id) == ((old self).is_placed(id) or ids.has(id))
  }

  claim every id: PalmId { spot_tasks_for(result, id) == 0 }
  claim every family in 0..@families.size {
    family_tasks_for(result, family)
      == if @anchor_of(family) is some(id) { ids.count_of(id) } else { 0 }
  }

  families = @families_below(palms)
  var row = @next_rows[column]
  if not families.is_empty() {
    row = max(row, @next_rows[column + 1])
    @next_rows[column + 1] = row
  }

  @next_rows[column] = row + 1
  @layout.add_spot(@pedigree, column, Spot { row, palms })
  families.map(family => Task.place_family(column + 1, family))
}

fn Layout.add_spot(edit self, _pedigree: Pedigree, column: Size, take spot: Spot) {
  spec ids = (old spot).palms
  proved require @has_no_palm_twice(_pedigree), column < @columns.size
  proved require every id in ids {
    ids.count_of(id) == 1
      and @places.get(id) is some(none)
      and _pedigree.generations[id] == @columns[column].generation
  }

  claim @has_no_palm_twice(_pedigree) and @columns.size == old @columns.size
  claim every at, each in @columns {
    each.generation == (old @columns)[at].generation
      and each.spots == (old @columns)[at].spots + if at == column { [old spot] } else { [] }
  }

  claim every id in 0..@places.size {
    (@places[id] is none) == ((old @places)[id] is none and not ids.has(id))
  }

  place = Place { column, index: @columns[column].spots.size }
  for at, id in spot.palms {
    invariant @places.size == old @places.size and every each in 0..@places.size {
      @places[each] == if ids[..at].has(each) { some(place) } else { (old @places)[each] }
    }

    @places[id] = place
  }

  @columns[column].spots.push(spot)
}
