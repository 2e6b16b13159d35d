import ./gardens { garden_of }
import ./layout { Request }

// Thirty founders, of which the first has a line of ten selfings that goes down to the right.
fn staircase() -> (Layout, Camera) {
  selfings = List.filled_by(10, at => "S{at + 1},S{at},self")
  garden = garden_of((["S0,,"] + selfings + List.filled_by(29, at => "F{at},,")).join("\n"))
  (Layout(garden, Request {}), Camera { ruler: Ruler(garden, :palms), columns: 50, rows: 8 })
}

test "panning stops at the edges of the map" {
  (layout, start) = staircase()
  var camera = copy start
  camera.pan(layout, 1000, 1000)
  expect camera.origin == Point { x: 11 * 20 - 50, y: 30 - 8 }
  expect camera.columns_in_view(layout) == (8, 11)
  expect camera.nearest_in_view(layout, layout.place_of(0)) is none
  camera.pan(layout, -1000, -1000)
  expect camera == start
}

test "following a spot shows it, from anywhere and at any size" (
  columns: u8,
  rows: u8,
  x: u8,
  y: u8,
) {
  (layout, start) = staircase()
  var camera = Camera { ..start, columns: Size(columns) + 1, rows: Size(rows) + 1 }
  camera.pan(layout, x, y)
  place = layout.place_of(each(0, 5, 10, 39))
  camera.follow(layout, place)
  expect camera.shows(layout, place)
}

test "the nearest spot in view is in the same column if that has one" {
  (layout, start) = staircase()
  var camera = copy start
  camera.pan(layout, 0, 2)
  expect camera.nearest_in_view(layout, layout.place_of(0)) == layout.place_of(12)
  camera.pan(layout, 60, 0)
  expect camera.nearest_in_view(layout, layout.place_of(0)) == layout.place_of(3)
}
