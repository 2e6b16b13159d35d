// Where a layout's columns fall in character cells, and which part of the map is in view.
import extra/tui
import ./layout { Column, Layout, Place, Zoom }
import ./pedigree { Pedigree }
import ./sheet { Point }

// Longer names lose their middles on the map. The least leaves room for a collapsed family's size.
const name_widths = (9, 40)

// What the strip leaves for the map on a screen of 80 columns.
const usual_columns = 43

// How many rows stay in view beyond the cursor.
const margin = 2

// Offsets within a column, which looks like this:
//
//     ─┬─┬─ × ♂ pollen parent
//      │ ╰─ ○ palm ─────────
pub data Ruler { bracket: Size, symbol: Size, label_width: Size, gutter: Size }

pub fn Ruler.new(pedigree: Pedigree, zoom: Zoom) -> Ruler {
  if not zoom.shows_names {
    return Ruler { bracket: 0, symbol: 2, label_width: 3, gutter: 3 }
  }

  widest = pedigree.palms.map(palm => tui.display_width(palm.name)).max() else 0
  Ruler {
    bracket: 2,
    symbol: 4,
    label_width: widest.clamp(name_widths.0, name_widths.1),
    gutter: 5,
  }
}

pub fn Ruler.label(self) -> Size { @symbol + 2 }

pub fn Ruler.pitch(self) -> Size { @label() + @label_width + @gutter }

// Returns where a heading of this width starts. That's above the symbols, but the widest start a
// cell sooner, since 80 columns would otherwise lose the end of the name.
pub fn Ruler.heading(self, column: Column, width: Size) -> Int {
  if column.generation is none { @symbol } else { @symbol - max(width - usual_columns, 0) }
}

pub fn Ruler.left_of(self, column: Int) -> Int { column * @pitch() }

// The column that has no generation is wider, since each of its headings names both parents. It's
// the last, so that moves no other.
fn Ruler.width_of(self, column: Column) -> Size {
  if column.generation is none {
    @symbol + 2 * @label_width + "♀  × ♂ ".char_count()
  } else {
    @pitch()
  }
}

// How far a column's text can reach. A heading may run on into the gutter.
fn Ruler.end_of_text(self, column: Column) -> Int {
  if column.generation is none { return @width_of(column) }
  widest = "× ♂ ".char_count() + @label_width
  @heading(column, widest) + widest
}

pub data Camera {
  ruler: Ruler,
  // The point of the map that's at the top left.
  origin: Point = Point { x: 0, y: 0 },
  columns: Size = 0,
  rows: Size = 0,
}

// Returns where a spot's symbol is, from the top left of the view.
pub fn Camera.point_of(self, layout: Layout, place: Place) -> Point {
  Point {
    x: @ruler.left_of(place.column) + @ruler.symbol - @origin.x,
    y: layout.spot(place).row - @origin.y,
  }
}

pub fn Camera.shows(self, layout: Layout, place: Place) -> Bool {
  point = @point_of(layout, place)
  0 <= point.x < @columns and 0 <= point.y < @rows
}

// Returns the first of the layout's columns that's at least partly in view, and the one after the
// last.
pub fn Camera.columns_in_view(self, layout: Layout) -> (Size, Size) {
  first = min(@origin.x / @ruler.pitch(), layout.columns.size - 1)
  (first, min((@origin.x + @columns).ceil_div(@ruler.pitch()), layout.columns.size))
}

// How far right the view goes. It doesn't lose the start of the last column's names just to show
// the blank gutter after them.
fn Camera.rightmost_origin(self, layout: Layout) -> Size {
  last = layout.columns.size - 1
  column = layout.columns[last]
  (to_end, to_edge) = (@ruler.end_of_text(column) - @columns, @ruler.width_of(column) - @columns)
  max(@ruler.left_of(last) + @ruler.symbol.clamp(to_end, to_edge), 0)
}

// Moves by this many cells, as far as the map goes.
pub fn Camera.pan(edit self, layout: Layout, across: Int, down: Int) {
  @origin = Point {
    x: (@origin.x + across).clamp(0, @rightmost_origin(layout)),
    y: (@origin.y + down).clamp(0, max(layout.rows - @rows, 0)),
  }
}

// Brings a spot into view. It goes to the middle if it was a long way off.
pub fn Camera.follow(edit self, layout: Layout, place: Place) {
  point = @point_of(layout, place)
  room = min(margin, max(@rows - 1, 0) / 2)
  is_far = point.y < -@rows / 2 or point.y > @rows + @rows / 2
  y = if is_far { @rows / 2 } else { max(min(point.y, @rows - 1 - room), room) }

  // The column before is worth seeing too, since it has a parent.
  rightmost = max(@columns - (@ruler.width_of(layout.columns[place.column]) - @ruler.symbol), 0)
  x = point.x.clamp(min(@ruler.pitch() + @ruler.symbol, rightmost), rightmost)
  @pan(layout, point.x - x, point.y - y)
}

// Returns the position of the spot that's nearest to a row. A tie goes to the lower one.
pub fn nearest_spot(column: Column, row: Int) -> Size {
  below = column.spots.partition_point(spot => spot.row < row)
  if below == 0 { return 0 }
  if below == column.spots.size { return below - 1 }
  if row - column.spots[below - 1].row < column.spots[below].row - row { below - 1 } else { below }
}

// Returns the spot in view that's nearest to this one, if there's any.
pub fn Camera.nearest_in_view(self, layout: Layout, place: Place) -> Place? {
  row = max(min(layout.spot(place).row, @origin.y + @rows - 1), @origin.y)
  (first, end) = @columns_in_view(layout)
  var candidates = List<Place>()
  for column in first..end {
    spots = layout.columns[column].spots
    below = spots.partition_point(spot => spot.row < row)
    for index in max(below - 1, 0)..min(below + 1, spots.size) {
      if @shows(layout, Place { column, index }) { candidates.push(Place { column, index }) }
    }
  }

  candidates.min_by(
    each => ((each.column - place.column).abs(), (layout.spot(each).row - row).abs())
  )
}
