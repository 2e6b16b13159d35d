// Gives each palm its one place on the map.
//
// There's a column for each generation, and a last one for palms that have none. A family is the
// palms that have the same two parents. It hangs from one of those, in the column before its own,
// so the map is a set of trees whose lines never cross.
import ./pedigree { Palm, PalmId, Pedigree, Side }

// A family collapses if it's larger than `largest_open_family`.
pub table Zoom | title: Str                 | largest_open_family: Size? | keeps_parents: Bool | shows_names: Bool {
  palms        | "every palm"               | none                       | true                | true
  parents      | "large families collapsed" | 6                          | true                | true
  families     | "all families collapsed"   | 1                          | false               | true
  overview     | "overview"                 | 1                          | false               | false
}

// What's asked of a layout.
pub data Request {
  zoom: Zoom = :palms,
  // These stay out of collapsed families.
  kept: Set<PalmId> = Set(),
  // If this is set, other palms are left off the map. It has to include its own palms' parents.
  only: Set<PalmId>? = none,
}

// One palm, or the collapsed palms of one family.
pub data Spot { row: Size, palms: List<PalmId> }

pub fn Spot.is_collapsed(self) -> Bool { @palms.size > 1 }

pub data Family {
  // The row of its heading.
  row: Size,
  seed: PalmId?,
  pollen: PalmId?,
  // Which parent it hangs from. That's none in the column that has no generation.
  hangs_from: Side?,
  // Its members are the column's spots from `first_spot` up to `end_spot`.
  first_spot: Size,
  end_spot: Size,
}

pub fn Family.parent(self, side: Side) -> PalmId? {
  if side is :seed { @seed } else { @pollen }
}

// Both lists are in order of their rows.
pub data Column { generation: Size?, spots: List<Spot> = [], families: List<Family> = [] }

// A spot's column, and its position among that column's spots.
pub data Place { column: Size, index: Size }

pub data Layout { columns: List<Column>, places: List<Place?>, rows: Size }

pub fn Layout.spot(self, place: Place) -> read Spot { @columns[place.column].spots[place.index] }

pub fn Layout.place_of(self, palm: PalmId) -> Place {
  @places[palm] else panic("that palm is on the map")
}

// A family that has no place yet.
type Siblings { members: List<PalmId>, hangs_from: Side? }

type Task = place_family(column: Size, family: Size) | place_spot(column: Size, palms: List<PalmId>)

type Builder {
  pedigree: read Pedigree,
  request: read Request,
  families: List<Siblings> = [],
  // For each palm, the families that hang from it.
  offspring: List<List<Size>>,
  is_parent: List<Bool>,
  layout: Layout,
  // The first free row of each column.
  next_rows: List<Size>,
}

pub fn Layout.new(pedigree: Pedigree, request: Request) -> Layout {
  count = pedigree.palms.size
  shown = List.filled_by(count, id => PalmId(id)).filter(id => request.only?.has(id) else true)
  columns = empty_columns(shown.map(id => pedigree.generations[id]))
  var builder = Builder {
    pedigree,
    request,
    offspring: List.filled(count, []),
    is_parent: List.filled(count, false),
    next_rows: List.filled(columns.size, 0),
    layout: Layout { columns, places: List.filled(count, none), rows: 0 },
  }

  // A stack and not recursion, since the file decides how deep the trees are.
  var tasks = builder.find_roots(shown).reversed()
  while tasks.pop() is some(task) {
    next = match task {
      :place_family(column, family) => builder.place_family(column, family)
      :place_spot(column, palms) => builder.place_spot(column, palms)
    }

    tasks.append(next.reversed())
  }

  builder.layout.rows = builder.next_rows.max() else 0
  take builder.layout
}

fn empty_columns(generations: [Size?]) -> List<Column> {
  count = generations.filter_map(generation => generation).max().map(last => last + 1) else 0
  var columns = List.filled_by(count, generation => Column { generation })
  if generations.has(none) { columns.push(Column { generation: none }) }
  columns
}

// Sorts the palms into families, and returns the tasks for what hangs from nothing.
fn Builder.find_roots(edit self, shown: [PalmId]) -> List<Task> {
  var roots = List<Task>(), by_parents = Map<(PalmId?, PalmId?), Size>()
  for id in shown {
    palm = @pedigree.palms[id]
    if palm.is_founder() {
      roots.push(:place_spot(0, [id]))
      continue
    }

    family = by_parents.get_or_insert((palm.seed, palm.pollen), @families.size)
    if family == @families.size {
      hangs_from = side_to_hang_from(@pedigree, id)
      @families.push(Siblings { members: [], hangs_from })
      if hangs_from is some(side) and palm.parent(side) is some(parent) {
        @offspring[parent].push(family)
      } else {
        roots.push(:place_family(@layout.columns.size - 1, family))
      }

      for parent in palm.parents() { @is_parent[parent] = true }
    }

    @families[family].members.push(id)
  }

  roots
}

// Returns a parent that's in the generation just before, the seed parent if both are.
fn side_to_hang_from(pedigree: Pedigree, id: PalmId) -> Side? {
  generation = try pedigree.generations[id]
  is_seed_later =
    pedigree.palms[id].seed is some(seed) and pedigree.generations[seed] == generation - 1
  if is_seed_later { :seed } else { :pollen }
}

// Returns the palms of each of a family's spots.
fn Builder.collapse(self, members: [PalmId]) -> List<List<PalmId>> {
  zoom = @request.zoom
  is_open = members.size <= (zoom.largest_open_family else members.size)
  var spots = List<List<PalmId>>(), rest = List<PalmId>()
  for id in members {
    if is_open or @request.kept.has(id) or (zoom.keeps_parents and @is_parent[id]) {
      spots.push([id])
    } else {
      rest.push(id)
    }
  }

  if not rest.is_empty() { spots.push(rest) }
  spots
}

fn Builder.place_family(edit self, column: Size, family: Size) -> List<Task> {
  siblings = @families[family]
  spots = @collapse(siblings.members)
  palm = @pedigree.palms[siblings.members[0]]
  first_spot = @layout.columns[column].spots.size
  @layout.columns[column].families.push(Family {
    row: @next_rows[column],
    seed: palm.seed,
    pollen: palm.pollen,
    hangs_from: siblings.hangs_from,
    first_spot,
    end_spot: first_spot + spots.size,
  })

  if @request.zoom.shows_names { @next_rows[column] += 1 }
  spots.map(palms => Task.place_spot(column, palms))
}

// A parent is level with the heading of its first family, so it waits for room in both columns.
fn Builder.place_spot(edit self, column: Size, take palms: List<PalmId>) -> List<Task> {
  families = palms.flat_map(id => @offspring[id])
  var row = @next_rows[column]
  if not families.is_empty() {
    row = max(row, @next_rows[column + 1])
    @next_rows[column + 1] = row
  }

  @next_rows[column] = row + 1
  index = @layout.columns[column].spots.size
  for id in palms { @layout.places[id] = Place { column, index } }
  @layout.columns[column].spots.push(Spot { row, palms })
  families.map(family => Task.place_family(column + 1, family))
}
